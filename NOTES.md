# Notes

## Open questions about the spec
- **When is a fact confirmed?** Here, when two more players vouch for it than against it.
- **Does an object with unknown facts "fit" a riddle?** Here it might, so it has to be ruled out by
  a confirmed fact. A newly added object therefore stops all riddles until players describe it.
  Likewise a clue is necessary if some other object might fit without it.
- **Do travelers share a riddle?** Here each gets their own, in the order that they began to wait,
  since a shared one would be asked more than once.

## Rules that must always hold
1. My riddle fits exactly one object in the museum as it stood when I was asked.
2. Every clue in my riddle is needed.
3. What nobody has confirmed is never taken to be false, or true, and no one player confirms a fact.
4. Nobody is ever asked a set of clues that was asked before, in any order, even after a crash.
5. I pass the gate if I name the answer, and only then, and once for each riddle.
6. What I was told I've earned is never lost.
7. The notebook lists exactly the pairs of objects that no confirmed fact tells apart.
