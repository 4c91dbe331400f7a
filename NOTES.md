# Notes

## Rules that must always hold
1. My riddle fits exactly one object in the museum as it stood when I was asked.
2. Every clue in my riddle is needed.
3. What nobody has confirmed is never taken to be false, or true, and no one player confirms a fact.
4. Nobody is ever asked a set of clues that was asked before, in any order, even after a crash.
5. I pass the gate if I name the answer, and only then, and once for each riddle.
6. What I was told I've earned is never lost.
7. The notebook lists exactly the pairs of objects that no confirmed fact tells apart.
8. The riddle that I hear says exactly its clues, each the right way round.
9. My riddle stays as it was asked until I solve it or am turned away, and a used guess stays used.
10. Nobody else changes what I've vouched for, except by removing an object with no confirmed facts.
    No one player can erase a fact that the others confirm, even by disputing it first.
11. The museum's revision rises whenever an object enters or leaves it, or a confirmed fact comes or
    goes.
12. No reply or news gives away a password's hash, or the answer to a riddle that's still open.
13. Nothing in the storeroom ever keeps me from getting a riddle, and everything with a confirmed
    fact is in the museum.
14. I get exactly one credit for each finished riddle that used my material, even across a crash.
15. I'm asked at most 100 riddles in a calendar day, by UTC, across connections and restarts.
16. My yes or no changes only my own voice, on just the fact and object that I was shown. Being
    asked, or skipping, changes nothing in the museum.
17. She never asks me what's confirmed or what I have a voice on, and says that she has no more
    questions only when that's so.
18. Her questions give away nothing about an open riddle.
19. A past riddle reads exactly as it was asked, with the answer that it had then, even after a crash.
20. Reading the history changes nothing in the game.
21. However my connections come and go, I keep my place in line while one of them is signed in, until
    my turn comes or I leave. I have no place once none is.
22. I can retract anything that I've vouched for, in the words that `look` shows.
23. However the clock moves, a solver is never refused for having been turned away.

## Other rules
- A fact is confirmed while two more players vouch for it than against it.
- An object in the museum might fit a riddle unless a confirmed fact rules it out, so one that she
  can tell from no other stops all riddles. A clue is necessary if another might fit without it.
- Each traveler gets their own riddle, in the order that they began to wait.
- Riddles of at most five clues and two denials come first, and then those that exceed this least.
  Among those, she wants the weakest clue to be confirmed of as many wrong answers as possible. She
  compares the riddles of five random objects, or more if they have none, and in a large museum
  takes the best that a bounded search finds.
- A museum of fewer than two objects has no riddles.
- `museum`, even of an empty museum, and each page of `notebook` end with a line that lists the
  storeroom, unless that's empty. Riddles and the notebook's pairs take no account of the storeroom.
  `look`, `vouch`, `retract`, `remove` and the limits treat both places alike. `add` refuses a name
  that's in either, and says which.
- A player has one voice on each fact. Vouching for its opposite replaces that voice.
- "has a tail" and "has tail" are one fact, but "is an orange" and "is orange" are two. She knows no
  synonyms or plurals. A fact's article is set by whoever affirms it while nobody else does, so a
  later "has little water" counts for their "has a little water".
- She reads only a fact's opening words, and these rules are about facts as they were worded. So "has
  fur and legs" is one clue, and a different one from "has legs and fur". "is never wet" is unrelated
  to "is wet".
- `vouch` and `retract` drop an "any" that comes straight after "does not have", "do not have",
  "doesn't have" or "don't have", anywhere in a fact. They keep it in an object's name, and in a fact
  that the object already has, if that's typed as `look` shows it. "has no any wings" keeps it too.
- Objects and facts are up to 40 ASCII letters, digits, spaces, hyphens and apostrophes. Case, and
  an article before an object's name, are ignored. If a statement could be about two objects, as in
  "tin can has a lid", it's about the one with the longer name. A retraction considers only what
  its player has vouched for.
- After sign-in, ’ is read as a plain apostrophe. It's one of a name's or a fact's 40 characters, but
  three of a line's 256 bytes. A password is taken exactly as typed.
- An object with no confirmed facts may be removed by its donor, or after ten minutes by anyone, but
  not by a player whose own voice is all that keeps one of its facts from being confirmed.
- When she has no riddle left, those in line are told once, and keep their places. She says so only
  after a complete search, however long that takes.
- A restart empties the line. While the disk is failing, a place that has ended still counts in the
  numbers that others hear, and a riddle may go to it as the disk recovers.
- A riddle has no time limit, and waits for a traveler who disconnects.
- A traveler may look at the museum while they have a riddle.
- Naming something that wasn't in the museum when the riddle was asked, or that has since been
  removed, doesn't use up a guess. The answer is accepted even if it has been removed.
- Two wrong guesses, or giving up, spends the riddle and keeps the traveler out of line for 30 s. A
  solver may get in line again at once. So may anyone with a passage who was last turned away by a
  build that didn't save which of the two came last.
- A riddle counts on the day when it's asked, however it ends. Those asked before there was a daily
  limit don't count. Any other refusal of `wait` comes before the one for that limit.
- If the clock is set back to a day whose riddles a traveler in line has used up, they lose their
  place when their turn comes. They hear why at their next `wait`.
- A riddle's contributors are decided when it's asked. They're the player who gave its answer, and
  those on the winning side of a confirmed fact about one of its clues, for any object.
- Credit and its news come when the riddle is solved, failed or given up. One that's never finished
  gives none, and nor does one that an earlier build asked, and so has already credited.
- For choosing questions, a player *knows* what's confirmed, and also their own voice on a fact that
  isn't. An object's *lookalikes* are the others, in the museum or the storeroom, that nothing the
  player knows tells from it.
- She may ask about an object and a fact if the player knows it neither way, hasn't skipped it on
  this connection, and could vouch for it within the limits. Someone must also have a voice on it for
  this object, or the player must know it, either way, of another. For an object in the storeroom
  only a voice counts, unless `question OBJECT` named it.
- First comes a fact that one more voice could confirm or deny. Ties go to the most lookalikes known
  to have it, then the most known not to, and then the object with the most lookalikes. Last is the
  alphabetical order of the object, and then of the fact as it's asked, without the article of "has".
- A question is in the affirmative. It takes its article from those who affirm the fact of this
  object, or else of the alphabetically first object where anyone does. Otherwise it has none.
- A question is chosen from the museum as it stood when she began to choose. `yes` and `no` have all
  the effects, replies and refusals of `vouch`, even if the fact has been confirmed since.
- The next question, or the line that there are no more, follows a `yes`, `no` or `skip` that isn't
  refused. It keeps to the object if `question` named one, and there are no more if that has gone.
- A connection has at most one open question, which `question` replaces, even with none. Other
  commands, news and refusals leave it open. It ends with the connection, and is withdrawn if its
  object is removed, even if that name is added again.
- A skip stays until its connection ends, even if the object is removed and its name is added again.
- A riddle is past once it's solved, failed or given up. Until then `history` neither lists nor counts
  it, since either would give away its answer (rule 12). One that ended before there was a history is
  left out, but one that was open then goes in when it ends.
- `history` gives the count, with commas from 1,000, and the ten with the highest numbers, whenever
  they ended. `history OBJECT` goes by the answer's name alone, which needn't be in the museum.
- Before sign-in, a failed login, a line that isn't a command or five minutes of silence closes the
  connection. Wrong passwords for a name delay its owner's login too.
- The limits are 256 bytes a line (257 before sign-in), 250 bytes for a name and password together,
  10,000 players, 200 attempts to join an hour from one address, 1,000 objects, of which 100 from
  one donor, and 300 facts an object, of which 100 for one witness.
