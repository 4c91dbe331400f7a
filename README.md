# The Sphinx Needs Material

A sphinx guards a city gate, and can never ask the same riddle twice. Players stock her museum with
objects and vouch for facts about them. She turns confirmed facts into riddles for whoever is
waiting. Solvers earn passage, contributors earn credit, and her notebook says what she still needs.

## Playing

    stet build
    tmp/main --listen 127.0.0.1:7000 --data data

Connect with any line-by-line client, such as `nc 127.0.0.1 7000`. A fact takes two witnesses, so
bring a friend or open a second terminal. Ann types:

    join ann sand and stone
    add comb
    add dog
    add spoon
    vouch comb has teeth
    vouch comb cannot eat
    vouch dog has teeth
    vouch dog can eat
    vouch spoon has no teeth
    vouch spoon cannot eat

Bo types `join bo wind and water`, and lets her ask for what she needs:

    question
    Is it true that comb can eat? Type: yes, no or skip
    no
    Noted. Confirmed: comb cannot eat (2 for, 0 against).
    Is it true that dog can eat? Type: yes, no or skip
    yes
    Noted. Confirmed: dog can eat (2 for, 0 against).
    Is it true that spoon can eat? Type: yes, no or skip

He answers `no`, and then `yes`, `no` and `yes` about the teeth of the comb, the spoon and the dog.
She has no more questions, so he goes to the gate:

    wait
    You are number 1 in line.
    * Riddle 1: I have teeth, but I cannot eat. What am I?
    answer dog
    No: dog can eat. You have one more guess.
    answer comb
    Yes, comb. The gate swings open, and you enter the city. You have earned 1 passage.
    * She has put your material in a riddle. Your credit is 1.

| Type | To |
|-|-|
| `join NAME PASSWORD`, `login NAME PASSWORD` | sign up, or come back |
| `wait`, `leave` | get in line for a riddle, or step out. You can work on the museum while you wait |
| `riddle`, `answer OBJECT`, `give up` | hear your riddle again, use one of two guesses, or hear the answer |
| `museum`, `look OBJECT` | list the museum and the storeroom, or the facts about one object |
| `add OBJECT`, `remove OBJECT` | give an object, or clear out one that has no confirmed facts |
| `vouch OBJECT FACT`, `retract OBJECT FACT` | stand behind a fact, or stop. It begins with has, has no, can, cannot, is or is not |
| `question [OBJECT]` | have her ask you what she needs to know, about anything or about one object |
| `yes`, `no`, `skip` | vouch for the fact that she asked, or for its denial, or pass over it. She then asks the next |
| `notebook [PAGE]` | see which objects she can't tell apart, and what she'd like to know |
| `history [OBJECT]` | count the riddles that have ended, or those with one answer, and read the ten with the highest numbers |
| `scores`, `help`, `quit` | see the leaders, list the commands, or disconnect |

A new object waits in the storeroom, where it plays no part in riddles. It enters the museum when a
fact about it, or a denial, is first confirmed, and then stays until it's removed. Contributors get
their credit when a riddle ends, and from then on anyone can read it in the history. A player is asked
at most 100 riddles in a calendar day, by UTC. They keep their place in line for as long as any of
their connections is signed in.

A line that begins with `*` is news, and can come at any time. One that begins with `!` is a refusal.
Everything but the line at the gate, open questions and skips is saved in the data folder. The
connection isn't encrypted, so don't use a password that matters. NOTES.md has the finer rules.

## Limits
- There's no moderator, and one person with two accounts is two witnesses. They can confirm anything,
  or dispute an object's facts and remove it. Each account also has its own 100 riddles a day.
- One account can unsettle a fact that has only two witnesses, and so stop riddles until a third
  speaks. After ten minutes, anyone can remove an object whose facts still await a second witness.
- Wrong passwords from a player's address can delay their login. Accounts are never removed.
- She can't know the true time. The 30 seconds out of line, and an object's first ten minutes, each
  hold only while the clock reads less than that long from when they began, before or after. Being
  turned away no longer counts once the traveler has been asked another riddle.
- The archive and the history stay in memory, and grow with each riddle. A count for each player and
  day on which they were asked one stays there too, and so do a connection's skips until it ends.
- The history leaves out riddles that ended under a build that didn't have it.
- She never gives up a search, which in a contrived museum can take very long. Those in line hear
  nothing meanwhile.
- She doesn't understand English. She takes a fact as it's worded, and picks a reading of an unclear
  statement.

## What's proved
The proofs assume that what's saved stays saved, so they don't cover a damaged data folder. They say
nothing of a call that panics. They begin once a line has been read as a command from a signed-in
player, and stop before the reply is sent. What a connection remembers is only tested: the news that
it has heard, its open question and its skips.

**Of every change that's saved,** whichever code makes it. These are checked at each save too.
- A riddle is fair when it's asked. Each clue is confirmed of the answer, and confirmed facts rule out
  every other object in the museum, however the unknown facts turn out. Without any one clue, they
  wouldn't. An object in the storeroom may still fit. The search for riddles isn't proved, but each
  one that it finds is checked, and the check is proved to accept exactly the fair ones.
- Its set of clues wasn't in her archive, in any order or for any answer, and now is. No entry there
  is ever altered or lost. It goes to just one traveler, who starts with two guesses.
- It counts toward that traveler's 100 for the day, by UTC. No count falls, and no riddle takes one
  past 100.
- An open riddle keeps its clues, text and answer, and never gets a guess back. It ends only with a
  passage, or with its traveler being turned away.
- A riddle that ends enters the history with the number, text and answer that it was asked with. No
  entry there is ever altered or lost.
- Passages rise only by one, as a riddle ends. Nobody's passages or credit fall.
- The museum's revision, a number by which she notices new material, never falls. It rises whenever
  an object enters or leaves, or a confirmed fact comes or goes. An object that enters is never taken
  to have been there for an earlier riddle.
- An object is in the museum once a fact about it is confirmed, until it's removed with its facts.

**Of commands and replies:**
- A player earns a passage exactly when they answer their own riddle with its answer, and only a
  command can call the method that awards one. No command touches another player's riddle. A wrong
  guess is used up if the object has been in the museum since the riddle was asked, and is otherwise
  refused.
- When a riddle ends, each contributor who was noted as it was asked gets exactly one credit. Asking
  gives none, and no command gives any other, or changes who was noted. Finding the contributors is
  only tested.
- A fact is confirmed exactly when at least two more players are for it than against it. So is its
  denial, the other way round.
- A `vouch` or `retract` that's accepted changes that player's voice on one fact that the line can be
  read as, and no other voice. Which reading is meant, and that a proper `vouch` is accepted, are only
  tested. No command changes another player's voice, except that `remove` takes all of an object's
  facts.
- A player can always retract what they vouched for, by a line that can be read as that fact. Nobody
  rewords a fact that another affirms.
- No command erases a fact that the other witnesses confirm, even if the player has disputed it.
- An object can't be removed while it has a confirmed fact, or would have one without the remover's
  voice. Any other can be, exactly when it's the remover's own, or the clock reads at least ten minutes
  from when it was added. Getting from `remove` to this rule is only tested.
- `wait` is refused for having been turned away only if the traveler's last riddle ended without a
  passage, and only while the clock reads less than 30 s from then. So a solver is never kept out.
  That nothing ends the delay early is only tested, and so are reading the clock and what an earlier
  build saved of being turned away.
- An object enters the museum only with a confirmed fact. No command makes a fair riddle unfair
  unless it changes what's confirmed, so nothing in the storeroom does. That the search ignores the
  storeroom is only tested.
- A fair riddle that she finds goes to the first in line, and counts once, unless her archive says
  that it was asked before or that traveler has had 100 that day. Its text must also pass the check
  below. That the archive and that check never hold back a good riddle is only tested.
- After a player's 100 riddles of the day, `wait` is refused. That limit refuses nothing else.
- A riddle's text is one clause for each checked clue, affirmed or denied as the clue is. That text
  is the reply to `riddle`, and is in the news for a connection that hasn't heard it. The proof takes
  a fact's own words and article as they were saved.
- The notebook picks exactly the pairs of objects in the museum that no confirmed fact tells apart,
  each once, 15 to a page. Printing them, and her question about each, is only tested.

**Of her questions:**
- The question that she chooses is one that NOTES.md says she may ask, in the museum as it stood when
  she began to choose. So it's never about what's confirmed, or what the player has a voice on. She
  finds none only when there's none. Counting a witness's 100 facts is only tested, and so are which
  question comes first and its wording.
- A yes or no that's accepted changes that player's voice on the question's fact and object, and no
  other voice. It's refused if the object has been removed since, whatever has been added. That it's
  otherwise accepted as `vouch` would be is only tested.

**Of the history:**
- A riddle is never in it while it's open. That's proved of a new game and of every change after that,
  but isn't checked at each save, or of data that an earlier build wrote.
- The text that's made for `history` lists the ten past riddles with the highest numbers, or all if
  there are fewer, highest first and as they were saved. With a name, it keeps to those with that
  answer. It's "No past riddles." exactly when there are none. The count in its first line is only
  tested, and so is getting from the command to that text.

## What's checked, but not proved
- Before a riddle is saved, separate code reads its text as a traveler would. Nothing is saved unless
  that gives exactly its clues.
- The compiler refuses any use of a password's hash outside players.stet, except to check a login.

## What's only tested
- Against a plain model: that she finds a riddle whenever one is left, and which ones she prefers,
  with up to six objects. That her first search finds a first riddle, with up to 31. Every line of
  the notebook, with up to 130. Each day's 100 riddles, across restarts and jumps of the clock.
  Which question comes first, and its article, with up to 130 objects. Every line of the history,
  with up to 79 riddles that end in any order. Who has a place in line, as three travelers'
  connections come and go.
- With lines made of the words that she reads specially: that "does not have any" means "does not
  have", and that a fact can be retracted in the words that `look` shows.
- With simulated crashes, bad disks and races: that a riddle isn't lost or repeated, that a passage
  or a credit is kept and earned once, that a wrong guess stays used, that no voice is lost, and that
  a riddle is in the history exactly when it has ended.
- By changing a secret: that replies, questions and news don't depend on a password's hash, or give
  away the answer to a riddle that's still open.
- By examples: reading commands, that facts which players can type pass the check of a riddle's
  text, signing in, the order of the line, that a stumped sphinx wakes at a new revision, that she
  stops trying harder when nobody waits, who gets credit, that being asked, skipping or reading the
  history changes nothing, and the limits.

test/play.py plays the built server with a crowd. slow/largest.sh does that in the largest museum,
of 300,000 facts, where a riddle or the notebook takes about 0.1 s and the server about 120 MB. If no
two objects share a trait, it's about 0.3 s and 250 MB, or 750 MB when a crowd opens the notebook.
A riddle with 10,000 contributors takes about 0.06 s to end, and holds about 0.9 MB until it does.
slow/questions.py times a question in such museums, which is 0.2 to 0.4 s. Twenty at once take about
2 s and 500 MB on four cores, and other players wait about 0.03 s at most.
test/long_history.py reads a history of riddles with 296 clues, or by its arguments one of 19,000
short riddles. Either takes under 1 ms.
test/old_data.py opens a game that was saved before there was a storeroom.

## The code
- **main**, **talk**, **sign_in**, **session** and **news** run the server and each connection, and
  **visits** knows who is signed in.
- **protocol**, **words** and **clues** read lines, and **commands**, **queries**, **notebook** and
  **wording** reply to them.
- **interview** keeps a connection's open question. **questions** chooses it from a **survey** of
  what the player knows, with the help of **counts**.
- **state** is the saved game, made of **museum**, **facts**, **players**, **line**, **archive**,
  **history** and **tally**.
- **sphinx** runs in the background. She searches a **catalog** with **compose**, and **riddles**
  decides whether the result is fair. **hearing** checks its text.
