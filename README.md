# The Sphinx Needs Material

A sphinx guards a city gate, and can never ask the same riddle twice. Players stock her museum with
objects and vouch for facts about them. She turns confirmed facts into riddles for whoever is
waiting. Solvers earn passage, contributors earn credit, and her notebook says what she still needs.

## Playing

    stet build
    tmp/main --listen 127.0.0.1:7000 --data data

Connect with any line-by-line client, such as `nc 127.0.0.1 7000`. A fact takes two witnesses, so
bring a friend or open a second terminal. Ann types:

    join ann sand and stone
    add comb
    add dog
    add spoon
    vouch comb has teeth
    vouch comb cannot eat
    vouch dog has teeth
    vouch dog can eat
    vouch spoon has no teeth
    vouch spoon cannot eat

Bo types `join bo wind and water` and the same six `vouch` lines, and then goes to the gate:

    wait
    You are number 1 in line.
    * She has put your material in a riddle. Your credit is 1.
    * Riddle 1: I have teeth, but I cannot eat. What am I?
    answer dog
    No: dog can eat. You have one more guess.
    answer comb
    Yes, comb. The gate swings open, and you enter the city. You have earned 1 passage.

| Type | To |
|-|-|
| `join NAME PASSWORD`, `login NAME PASSWORD` | sign up, or come back |
| `wait`, `leave` | get in line for a riddle, or step out. You can work on the museum while you wait |
| `riddle`, `answer OBJECT`, `give up` | hear your riddle again, use one of two guesses, or hear the answer |
| `museum`, `look OBJECT` | list the objects, or the facts about one |
| `add OBJECT`, `remove OBJECT` | give an object, or clear out one that has no confirmed facts |
| `vouch OBJECT FACT`, `retract OBJECT FACT` | stand behind a fact, or stop. It begins with has, has no, can, cannot, is or is not |
| `notebook [PAGE]` | see which objects she can't tell apart, and what she'd like to know |
| `scores`, `help`, `quit` | see the leaders, list the commands, or disconnect |

A line that begins with `*` is news, and can come at any time. One that begins with `!` is a refusal.
Everything but the line at the gate is saved in the data folder. The connection isn't encrypted, so
don't use a password that matters. NOTES.md has the finer rules.

## What's proved
- A fact is confirmed exactly when two more players are for it than against it, or the reverse.
- The function that hands out riddles only hands out a fair one. In the museum at that moment, each
  clue is confirmed of the answer, every other object is contradicted by a confirmed fact, and
  without any one clue some other object wouldn't be. So however the unknown facts turn out, no other
  object fits. This holds because each riddle that the search proposes is checked, and the check is
  proved to accept exactly the fair ones.
- That function refuses a set of clues that's in her archive, whatever its order or answer, and adds
  each set that it accepts.
- A guess earns one passage if it's the riddle's answer, which ends the riddle, and none otherwise.

## What's checked on every change
Nothing is saved if it would give a traveler a riddle that's unfair, used or unrecorded, alter the
archive's old entries, or lower anyone's passages or credit.

## What's only tested
- Against a plain model: that she finds a riddle whenever one is left, which ones she prefers, and
  that the notebook has exactly the right pairs.
- With simulated crashes, bad disks and races: that a riddle isn't lost or repeated, and that a
  passage is kept and earned once.
- By examples: reading commands, the wording of riddles, signing in, the order of the line, who gets
  credit, removing objects and the limits.

test/play.py plays the built server with a crowd. slow/largest.sh does that in the largest museum,
of 300,000 facts, where a riddle or the notebook takes about 0.1 s and the server about 120 MB.

## The code
- **main**, **talk**, **sign_in**, **session** and **news** run the server and each connection.
- **protocol**, **words** and **clues** read lines, and **commands**, **queries**, **notebook** and
  **wording** reply to them.
- **state** is the saved game, made of **museum**, **facts**, **players**, **line** and **archive**.
- **sphinx** runs in the background. She searches a **catalog** with **compose**, and **riddles**
  decides whether the result is fair.
