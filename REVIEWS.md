# Reviews

## 2027-01-07, at 42d5b8e
**No bug found.** There are seven gaps below for the owner to decide.

### What was tried, all against the built server
- 100,000 random commands, with about 500 kills, against a model written for this review. It checked
  2,402 riddles by brute force, every "needs material", each question and its article, guesses,
  removals, credit, the notebook, and every line of `history`.
- 60 players on two connections each, racing through 12 kills and shutdowns. They got 6,000 different
  riddles, exactly 100 each, and the history and the leaders' scores agreed.
- Nine shapes of museum, of 20 to 1,000 objects, three of them until no riddle was left. No riddle
  took over 0.3 s. Also 200 questions or notebooks at once among 299,000 facts (up to 19 s and
  810 MB), and 8,000 idle connections.
- Odd names, facts, pages and passwords, overlong and unfinished lines, and her replies typed back.
- Data that's cut short, missing, replaced while in use, reached through a link, or opened twice.
- Not tried: midnight, a clock that's set back, and a full disk.

### For the owner to decide, worst first
"The sample museum" is README.md's comb, dog and spoon, with all six facts confirmed by Ann and Bo.

1. **One player with one account can stop every riddle.** In the sample museum, Mal types `vouch comb
   has no teeth` and `vouch comb can eat`. Cy waits, and hears that she needs material, though no
   riddle has been asked. Ann and Bo get no questions, and it takes a third witness or a removal to
   mend. Mal can't remove comb, but Ann's `remove comb` then erases what she and Bo had confirmed.
   This follows from NOTES.md, but README.md's limits warn only of a person with two accounts.
2. **After a kill, a data file that's cut short opens with part of the game gone.** In the sample
   museum, Cy solves riddle 1. Kill the server, cut `state.1` to three quarters of its written bytes,
   and start it. It serves, with no past riddle and no passage for Cy, and its log only says that 5
   bytes were removed. After a clean stop it refuses such a file, with exit code 4. Likewise, if the
   data folder is swapped for a copy while it runs, the next `add` is confirmed but is gone after a
   restart. Half a second later, writes are refused. Both are how the store's library behaves.
3. **A stranger at the same address can keep a player out.** With about 20 wrong passwords a second
   for ann, 9 of her own 12 logins got "There have been too many attempts". Guesses from another
   address didn't delay her. NOTES.md names this gap, which matters in a school or behind a proxy.
4. **An object's name can capture other players' facts.** Mal types `add dog does not`. Ann's `vouch
   dog does not have wings` is then noted as "dog does not has wings", about Mal's object. `add dog
   can` does the same to `vouch dog can have puppies`. NOTES.md says that the longer name wins.
5. **Nothing frees a player's place.** One address could join 200 times before it was refused for the
   hour. At that rate it would take all 10,000 places in about two days, for good, since there's no
   moderator and no way to remove an account.
6. **A contrived museum of 30 objects leaves the line in silence.** One object has 84 traits y0 to
   y83, and a0, b0 to a27, b27. A second lacks every y. Each of 28 more lacks its own a and b, and
   all the ys but its own three. She asked all 3,570 riddles in milliseconds each. The next traveler
   had heard nothing after two minutes, when the trial was stopped. README.md names this limit.
7. **A riddle that's never finished is never in the history, and earns its contributors nothing.**
   It has no time limit, so a traveler who leaves for good takes it along. NOTES.md says so, and it
   keeps the answer secret, but the ticket for `history` doesn't mention it.

## 2027-01-07, at d7a6f2a
**One small bug,** which needs a clock that's set back. There are three more gaps for the owner.

### Bug: after the clock is set back, the 30 s out of line can last for hours or months
- **Input.** In the sample museum, at 12:00:00 by the server's clock, Cy types `wait` and `give up`.
  After 31 s Cy waits again, and solves riddle 2. The clock is then set back to 11:01, as when a fast
  one is put right, and Cy types `wait`.
- **Right answer.** "You are number 1 in line.", and riddle 3. NOTES.md says that giving up "keeps the
  traveler out of line for 30 s", which Cy has served, and that "a solver may get in line again at
  once". It expects the clock to be set back, and gives no exception to these rules for that.
- **What it did.** "! She turned you away. You may get in line again 30 seconds after that." It said
  the same 45 s later, and with the clock moved on to 12:00:15. At 12:00:40 it let Cy in. In another
  game Cy gave up while the clock was a year fast. With the clock put right, Cy was still refused
  after a restart, with the clock moved on a month.
- The test "however riddles end and the clock moves" expects this refusal, so it doesn't catch it.
- Likewise, an object that was added while the clock was a year fast was still "in its first ten
  minutes" an hour after the clock was put right, and another player couldn't remove it.

### What was tried, all against the built server
The clock and the full disk were faked for the server's process alone, by tracing its system calls.
- The daily limit at midnight UTC, in another time zone, and with the clock set back over midnight.
  Both sides of the 30 s and the ten minutes, and starting in 1970, 2038 and 2200.
- A disk that refuses every write, during `add`, `answer`, `join` and `wait`, and then has room again.
  Nothing was lost or counted twice. Those in line hear nothing while it's full.
- Data with an open riddle from the builds at 45a31ff and afc8748, played to its last riddle. No riddle
  came twice, and credit added up. The afc8748 build refuses today's data, and leaves it whole.
- Twelve ways for a traveler in line to vanish, such as a reset during a write, 40 times each. None
  kept a place. Five real minutes of silence, before and after sign-in, and in the middle of a line.
- 600 joins at once, and 600 logins. Passwords with accents in either encoding, NULs and colons.
- Fourteen museums of 12 to 100 related objects, most with unknown facts. All 31,000 riddles were
  checked by brute force, and in the three with fewest traits, so was that she had asked every one.
- 50,000 riddles from one museum of 20 objects, while a fact came or went each second. None was
  repeated or took over 0.1 s, and the server stayed within 32 MB.
- 2,000 witnesses on each of 40 facts, who then all got in line. The largest museum with a memory
  limit of 300 MB, and with 100 connections flooding it with `notebook`. A riddle still came in 0.7 s.
- Not tried: a disk that fills gradually, backups, and a peer that dies without closing its connection.

### For the owner to decide, worst first
1. **One new account can wipe all the work that awaits a second witness.** Ann adds comb, dog and
   spoon, and vouches for README.md's six facts, meaning to bring Bo later. Ten minutes on, Mal joins
   and removes all three. Her facts are gone, she gets no news of it, and nothing can undo it.
   NOTES.md allows this, but README.md doesn't warn of it.
2. **A traveler who reconnects can lose their place without being told.** Cy is in line, and logs in on
   a second connection. There Cy hears "You keep your place", and `wait` says "You're already in
   line." The first connection then drops. When material comes, the second gets no riddle and no news.
   NOTES.md says that a place ends with its connection, but not that this is silent.
3. **A crowd in the largest museum waits a long time.** With 200 in line, the last riddle came after
   57 s, on a machine that was running another trial. README.md gives only the time for one riddle.
