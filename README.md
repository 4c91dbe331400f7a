# The Sphinx Needs Material

This is a riddle game for several players, who connect to one server and type lines of text.

A sphinx guards a city gate, and can never ask the same riddle twice, so she depends on the players for
material. They stock her museum with objects, and vouch for simple facts about them. She turns the
facts that they confirm into riddles for whoever is waiting at the gate. Solvers earn passage,
contributors earn credit, and her notebook lists the objects that she still can't tell apart.

## Starting the server

    stet build
    tmp/main --listen 127.0.0.1:7000 --data data

The game is saved in the folder `data`, so you can stop the server and carry on later. Only the line at
the gate, her open questions and your skips are forgotten. If the server can't start, it exits with 2
for a bad option, 3 if another server is using the folder, 4 if the data is damaged, and otherwise 1.

## Your first riddle
Connect with any line-by-line client, such as `nc 127.0.0.1 7000`. The connection isn't encrypted, so
don't use a password that matters. A fact takes two witnesses, so bring a friend or open a second
terminal.

Ann joins with the password "sand and stone", gives three objects, and says what she knows of them:

    join ann sand and stone
    add comb
    add dog
    add spoon
    vouch comb has teeth
    vouch comb cannot eat
    vouch dog has teeth
    vouch dog can eat
    vouch spoon has no teeth
    vouch spoon cannot eat

Bo then confirms those facts by answering the sphinx's questions, and goes to the gate. He types the
lines that are marked with `>`, without the mark:

    > join bo wind and water
    Welcome, bo. To see what you can do, type: help
    > question
    Is it true that comb can eat? Type: yes, no or skip
    > no
    Noted. Confirmed: comb cannot eat (2 for, 0 against).
    Is it true that dog can eat? Type: yes, no or skip
    > yes
    Noted. Confirmed: dog can eat (2 for, 0 against).
    Is it true that spoon can eat? Type: yes, no or skip
    > no
    Noted. Confirmed: spoon cannot eat (2 for, 0 against).
    Is it true that comb has teeth? Type: yes, no or skip
    > yes
    Noted. Confirmed: comb has teeth (2 for, 0 against).
    Is it true that spoon has teeth? Type: yes, no or skip
    > no
    Noted. Confirmed: spoon has no teeth (2 for, 0 against).
    Is it true that dog has teeth? Type: yes, no or skip
    > yes
    Noted. Confirmed: dog has teeth (2 for, 0 against).
    She has no more questions for you. To give her something new, type: vouch OBJECT FACT
    > wait
    You are number 1 in line.
    * Riddle 1: I have teeth, but I cannot eat. What am I?
    > answer dog
    No: dog can eat. You have one more guess.
    > answer comb
    Yes, comb. The gate swings open, and you enter the city. You have earned 1 passage.
    * She has put your material in a riddle. Your credit is 1.

A line that begins with `*` is news, and can come at any time. One that begins with `!` is a refusal.

## Commands
| Type | To |
|-|-|
| `join NAME PASSWORD`, `login NAME PASSWORD` | sign up, or come back |
| `wait`, `leave` | get in line for a riddle, or step out. You can still use the museum, in line or with a riddle |
| `riddle`, `answer OBJECT`, `give up` | hear your riddle again, use one of two guesses, or hear the answer |
| `museum`, `look OBJECT` | list the museum and the storeroom, or the facts about one object |
| `add OBJECT`, `remove OBJECT` | give an object, or clear out one that has no confirmed facts |
| `vouch OBJECT FACT`, `retract OBJECT FACT` | stand behind a fact, or stop. It begins with has, has no, can, cannot, is or is not |
| `question [OBJECT]` | have her ask you what she needs to know, about anything or about one object |
| `yes`, `no`, `skip` | vouch for the fact that she asked, or for its denial, or pass over it. She then asks the next |
| `notebook [PAGE]` | see which objects she can't tell apart, and what she'd like to know |
| `history [OBJECT]` | count the riddles that have ended, or those with one answer, and read the ten with the highest numbers |
| `scores`, `help`, `quit` | see the leaders, list the commands, or disconnect |

A new object waits in the storeroom, where it plays no part in riddles. It enters the museum when a
fact about it, or a denial, is first confirmed, and then stays until it's removed. Contributors get
their credit when a riddle ends, and from then on anyone can read it in the history. A player is asked
at most 100 riddles in a calendar day, by UTC. They keep their place in line for as long as any of
their connections is signed in. NOTES.md has the finer rules.

## Limits
- There's no moderator, and one person with two accounts is two witnesses. They can confirm anything,
  or dispute an object's facts and remove it. Each account also has its own 100 riddles a day.
- One account can unsettle a fact that has only two witnesses, and so stop riddles until a third
  speaks. After ten minutes, anyone can remove an object whose facts still await a second witness.
- Wrong passwords from a player's address can delay their login. Accounts are never removed.
- She can't know the true time. The 30 seconds out of line, and an object's first ten minutes, each
  hold only while the clock reads less than that long from when they began, before or after. Being
  turned away no longer counts once the traveler has been asked another riddle.
- If the clock is set back by up to a minute, across midnight, riddles may count toward the later
  date.
- Her record of what she has asked, and the history, stay in memory and grow with each riddle. A count
  for each player and day on which they were asked one stays there too, and so do a connection's skips
  until it ends.
- The history leaves out riddles that ended under a build that didn't have it.
- Riddles are made one at a time, so the last of 200 travelers in the largest museum can wait most of
  a minute.
- She never gives up a search, which in a contrived museum can take very long. Those in line hear
  nothing meanwhile.
- She doesn't understand English. She takes a fact as it's worded, and picks a reading of an unclear
  statement.

## What's proved
Stet's compiler proves the rules below, whatever the players do. The proofs assume that saved data
isn't damaged, and that a bug doesn't cut a command short. They don't cover reading the clock or what
you type, remembering your open question, or sending the reply.

- Your riddle is fair when it's asked. Confirmed facts show that its answer fits, and rule out every
  other object in the museum. Every clue is needed, and the riddle's text says just those clues.
- She never asks the same set of clues twice, in any order.
- A fact is confirmed exactly when at least two more players are for it than against it.
- You earn a passage exactly when you name your own riddle's answer, and the 30 seconds out of line
  never apply to a solver. Your riddle doesn't change while it's open, and you never get a guess back.
- When a riddle ends, each player on its list of contributors gets one credit. Making that list is
  only tested. Nobody loses a passage or a credit.
- Nobody is asked more than 100 riddles that count toward one date.
- You can always retract what you vouched for. Nobody else can change it, except by removing its
  object, and no one player can erase a fact that the others confirm.
- The notebook picks exactly the pairs of objects in the museum that no confirmed fact tells apart.
- She never chooses a question about what's confirmed, or what you've vouched for or against. Your yes
  or no changes only your own word on that one fact.
- A riddle enters the history when it ends, just as it was asked, and stays so. It's never there while
  it's open, though that isn't proved of games saved by earlier builds.

## What's only tested
Tests check the following on many sample games, but there's no proof of them.

- She finds a riddle whenever one is left, and prefers short ones with misleading clues. Each riddle
  that her search finds has to pass a proved check of fairness.
- She understands your lines as NOTES.md says, asks the most useful question first, and words her
  replies correctly.
- Signing in works, the line keeps its order, and your place lasts while you have a connection.
- A game that was saved by an earlier build carries on.
- A crash, a failing disk or players acting at once can't lose or repeat a riddle, a passage or a
  credit.
- Nothing that she says gives away a password's hash, or the answer to an open riddle.

## For programmers
`stet prove` runs the proofs, and `stet test --scripts` runs the tests. The code is in src/:

- **main**, **talk**, **sign_in**, **session** and **news** run the server and each connection, and
  **visits** knows who is signed in.
- **protocol**, **words** and **clues** read lines, and **statements** decides which fact one means.
  **commands**, **waiting**, **queries**, **notebook** and **wording** reply to them.
- **interview** keeps a connection's open question. **questions** chooses it from a **survey** of
  what the player knows, with the help of **counts**.
- **state** is the saved game, made of **museum**, **facts**, **players**, **line**, **archive**,
  **history** and **tally**. Its part **state_trials** asks and ends riddles, and **state_rules** has
  the rules for every saved change.
- **sphinx** runs in the background. She searches a **catalog** with **compose**, and **riddles**
  decides whether the result is fair. **hearing** checks its text.

The tests in src/scenes/ play the whole server on a simulated network, disk and clock. The scripts in
test/ play the built server, and those in slow/ do so in the largest museum, of 300,000 facts.

There a riddle or the notebook takes about 0.1 s, and the server about 120 MB. If no two objects share
a fact, it's about 0.3 s and 250 MB, or 750 MB when a crowd opens the notebook. A question takes 0.2
to 0.4 s, and twenty at once take about 2 s and 500 MB on four cores. A riddle with 10,000 contributors
holds about 0.9 MB, and takes about 0.06 s to end.
