#!/usr/bin/env python3
"""Opens data that was saved by the last build without a storeroom.

It has README.md's sample museum, Cy's open riddle with its credit given, and a kite with no facts
that was added after that. This isn't a scene, since those can't check a real password's hash.
"""
import shutil
from pathlib import Path

from harness import Server, connect

TYPED = """\
login cy sand and stone
museum
answer kite
history
answer comb
history comb
scores
question
no
quit
"""

EXPECTED = """\
* Riddle 1: I have teeth, but I cannot eat. What am I?
The museum holds 4 objects: comb, dog, kite, spoon.
! That wasn't in the museum when she asked, so it doesn't count. Type: museum
No past riddles.
Yes, comb. The gate swings open, and you enter the city. You have earned 1 passage.
1 past riddle:
  Riddle 1: I have teeth, but I cannot eat. What am I? Answer: comb.
Solvers: cy 1
Contributors: ann 1, bo 1
You have 1 passage and 0 credit.
Is it true that kite has teeth? Type: yes, no or skip
Noted. Unconfirmed: kite has no teeth (1 for, 0 against, needs 1 more).
Is it true that kite can eat? Type: yes, no or skip
Farewell.
"""

shutil.copytree(Path(__file__).parent / "before-storeroom", "data")
with Server():
    connection = connect()
    connection.sendall(TYPED.encode())
    heard = connection.makefile("r").read()
    assert heard.endswith(EXPECTED), heard
