# The Sphinx Needs Material

A riddle game that's played over TCP, a line at a time. SPEC.md describes it.
