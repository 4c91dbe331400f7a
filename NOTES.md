# Notes

## Rules that must always hold
1. My riddle fits exactly one object in the museum as it stood when I was asked, and every clue in it
   is needed.
2. What nobody has confirmed is never taken to be false, or true, and no one player confirms a fact.
3. Nobody is ever asked a set of clues that was asked before, in any order, even after a crash.
4. The riddle that I hear says exactly its clues, each the right way round.
5. My riddle stays as it was asked until I solve it or am turned away, and a used guess stays used.
   It then reads the same in the history, with the answer that it had, even after a crash.
6. I pass the gate if I name the answer, and only then, and once for each riddle. However the clock
   moves, a solver is never refused for having been turned away.
7. I get exactly one credit for each finished riddle that used my material, even across a crash.
8. What I was told I've earned is never lost.
9. I'm asked at most 100 riddles in a calendar day, by UTC, across connections and restarts.
10. However my connections come and go, I keep my place in line while one of them is signed in, until
    my turn comes or I leave. I have no place once none is.
11. Nobody else changes what I've vouched for, except by removing an object with no confirmed facts.
    No one player can erase a fact that the others confirm, even by disputing it first.
12. I can retract anything that I've vouched for, in the words that `look` shows.
13. Nothing in the storeroom ever keeps me from getting a riddle, and everything with a confirmed
    fact is in the museum.
14. The museum's revision, the number by which she notices new material, rises whenever an object
    enters or leaves it, or a confirmed fact comes or goes.
15. The notebook lists exactly the pairs of objects that no confirmed fact tells apart.
16. She never asks me what's confirmed or what I have a voice on, and says that she has no more
    questions only when that's so.
17. My yes or no changes only my own voice, on just the fact and object that I was shown. Being
    asked, skipping and reading the history change nothing in the game.
18. No reply, question or news gives away a password's hash, or the answer to a riddle that's still
    open. So `history` neither lists nor counts such a riddle.

## Other rules

### Objects and facts
- A player has one *voice* on each fact, and vouching for its opposite replaces that voice. A fact is
  confirmed while two more players are for it than against it.
- Objects and facts are up to 40 ASCII letters, digits, spaces, hyphens and apostrophes. Case, and
  an article before an object's name, are ignored. Except in a password, ’ is read as a plain
  apostrophe. It's one of those 40 characters, but three of a line's bytes.
- She reads only a fact's opening words, and knows no synonyms or plurals. So "has fur and legs" is
  one clue, and a different one from "has legs and fur". "is never wet" is unrelated to "is wet".
- "has a tail" and "has tail" are one fact, but "is an orange" and "is orange" are two. A fact's
  article is set by whoever affirms it while nobody else does, so a later "has little water" counts
  for their "has a little water".
- If a statement could be about two objects, as in "tin can has a lid", it's about the one with the
  longer name. A retraction considers only what its player has vouched for.
- An "any" is dropped from a fact wherever it comes straight after "does not have", "do not have",
  "doesn't have" or "don't have". It's kept in an object's name, and in a fact that the object already
  has, if that's typed as `look` shows it.
- `add` refuses a name that's in the museum or the storeroom, and says which.
- An object with no confirmed facts may be removed by its donor, or after ten minutes by anyone, but
  not by a player whose own voice is all that keeps one of its facts from being confirmed.
- `look` lists the confirmed facts first. Within each group, those with "is" come first, then "can"
  and then "has", each in alphabetical order.
- The notebook has 15 pairs to a page, and none with an object in the storeroom. While it's empty, any
  page number says so.
- `museum`, even of an empty museum, and each page of `notebook` end with a line that lists the
  storeroom, unless that's empty.

### Riddles
- An object in the museum might fit a riddle unless a confirmed fact rules it out, and a clue is
  needed if another might fit without it. So there are no riddles while the museum has an object that
  she can tell from no other, or has fewer than two.
- Riddles of at most five clues and two denials come first, and then those that exceed this least.
  Among those, she wants the weakest clue to be confirmed of as many wrong answers as possible. She
  compares the riddles of five random objects, or more if they have none, and in a large museum
  takes the best that a bounded search finds.
- Each traveler gets their own riddle, in the order that they began to wait. When a complete search
  finds none left, those in line are told once, and keep their places.
- While the disk is failing, a place that has ended still counts in the numbers that others hear, and
  a riddle may go to it as the disk recovers.
- A riddle has no time limit, and waits for a traveler who disconnects.
- Naming something that wasn't in the museum when the riddle was asked, or that has since been
  removed, doesn't use up a guess. The answer is accepted even if it has been removed.
- Two wrong guesses, or giving up, spends the riddle and keeps the traveler out of line for 30 s.
- A riddle counts on the day when it's asked, however it ends. Any other refusal of `wait` comes
  before the one for the day's limit. If the clock is set back to a day that a traveler in line has
  used up, they lose their place when their turn comes, and hear why at their next `wait`.
- A riddle's contributors are decided when it's asked. They're the player who gave its answer, and
  those on the winning side of a confirmed fact about one of its clues, for any object. Their credit
  and its news come when it's solved, failed or given up, so one that's never finished gives none.
- `history` gives its count with commas from 1,000. `history OBJECT` goes by the answer's name alone,
  which needn't be in the museum.
- `scores` names the ten leaders of each kind, with ties in alphabetical order, so p10 is before p2.

### Her questions
- A player *knows* what's confirmed, and also their own voice on a fact that isn't. An object's
  *lookalikes* are the others, in the museum or the storeroom, that nothing the player knows tells
  from it.
- She may ask about an object and a fact if the player knows it neither way, hasn't skipped it, and
  could vouch for it within the limits. Someone must also have a voice on it for this object, or the
  player must know it, either way, of another. For an object in the storeroom only a voice counts,
  unless `question OBJECT` named it. She goes by the museum as it stood when she began to choose.
- First comes a fact that one more voice could confirm or deny. Ties go to the most lookalikes known
  to have it, then the most known not to, and then the object with the most lookalikes. Last is the
  alphabetical order of the object, and then of the fact as it's asked, without the article of "has".
- A question is in the affirmative. It takes its article from those who affirm the fact of this
  object, or else of the alphabetically first object where anyone does. Otherwise it has none.
- `yes` and `no` have all the effects, replies and refusals of `vouch`, even if the fact has been
  confirmed since.
- The next question, or the line that there are no more, follows a `yes`, `no` or `skip` that isn't
  refused. It keeps to the object if `question` named one, and there are no more if that has gone.
- A connection has at most one open question, which `question` replaces, even with none. Other
  commands, news and refusals leave it open. It ends with the connection, and is withdrawn if its
  object is removed, even if that name is added again.
- A skip holds on its own connection until that ends, even if the object is removed and added again.

### Connections, sizes and old data
- Before sign-in, `help` or an empty line repeats the instructions. The connection is closed by `quit`,
  a failed login, a line that's too long or isn't a command, or five minutes of silence. After
  sign-in, neither a mistake nor silence closes it.
- The limits are 256 bytes a line (257 before sign-in), 250 bytes for a name and password together,
  10,000 players, 200 attempts to join an hour from one address, 1,000 objects counting the
  storeroom, of which 100 from one donor, and 300 facts an object, of which 100 for one witness.
- What an earlier build didn't save isn't made up. A riddle that it asked before there was a daily
  limit doesn't count, and one that it credited on asking gives no more credit. One that was open
  before there was a history goes in when it ends. If it didn't save whether a traveler's passage
  came before or after they were turned away, they may get in line at once.
