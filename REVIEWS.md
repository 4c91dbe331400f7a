# Reviews

## 2027-01-07, at 42d5b8e
**No bug found.** There are seven gaps below for the owner to decide.

### What was tried, all against the built server
- 100,000 random commands, with about 500 kills, against a model written for this review. It checked
  2,402 riddles by brute force, every "needs material", each question and its article, guesses,
  removals, credit, the notebook, and every line of `history`.
- 60 players on two connections each, racing through 12 kills and shutdowns. They got 6,000 different
  riddles, exactly 100 each, and the history and the leaders' scores agreed.
- Nine shapes of museum, of 20 to 1,000 objects, three of them until no riddle was left. No riddle
  took over 0.3 s. Also 200 questions or notebooks at once among 299,000 facts (up to 19 s and
  810 MB), and 8,000 idle connections.
- Odd names, facts, pages and passwords, overlong and unfinished lines, and her replies typed back.
- Data that's cut short, missing, replaced while in use, reached through a link, or opened twice.
- Not tried: midnight, a clock that's set back, and a full disk.

### For the owner to decide, worst first
"The sample museum" is README.md's comb, dog and spoon, with all six facts confirmed by Ann and Bo.

1. **One player with one account can stop every riddle.** In the sample museum, Mal types `vouch comb
   has no teeth` and `vouch comb can eat`. Cy waits, and hears that she needs material, though no
   riddle has been asked. Ann and Bo get no questions, and it takes a third witness or a removal to
   mend. Mal can't remove comb, but Ann's `remove comb` then erases what she and Bo had confirmed.
   This follows from NOTES.md, but README.md's limits warn only of a person with two accounts.
2. **After a kill, a data file that's cut short opens with part of the game gone.** In the sample
   museum, Cy solves riddle 1. Kill the server, cut `state.1` to three quarters of its written bytes,
   and start it. It serves, with no past riddle and no passage for Cy, and its log only says that 5
   bytes were removed. After a clean stop it refuses such a file, with exit code 4. Likewise, if the
   data folder is swapped for a copy while it runs, the next `add` is confirmed but is gone after a
   restart. Half a second later, writes are refused. Both are how the store's library behaves.
3. **A stranger at the same address can keep a player out.** With about 20 wrong passwords a second
   for ann, 9 of her own 12 logins got "There have been too many attempts". Guesses from another
   address didn't delay her. NOTES.md names this gap, which matters in a school or behind a proxy.
4. **An object's name can capture other players' facts.** Mal types `add dog does not`. Ann's `vouch
   dog does not have wings` is then noted as "dog does not has wings", about Mal's object. `add dog
   can` does the same to `vouch dog can have puppies`. NOTES.md says that the longer name wins.
5. **Nothing frees a player's place.** One address could join 200 times before it was refused for the
   hour. At that rate it would take all 10,000 places in about two days, for good, since there's no
   moderator and no way to remove an account.
6. **A contrived museum of 30 objects leaves the line in silence.** One object has 84 traits y0 to
   y83, and a0, b0 to a27, b27. A second lacks every y. Each of 28 more lacks its own a and b, and
   all the ys but its own three. She asked all 3,570 riddles in milliseconds each. The next traveler
   had heard nothing after two minutes, when the trial was stopped. README.md names this limit.
7. **A riddle that's never finished is never in the history, and earns its contributors nothing.**
   It has no time limit, so a traveler who leaves for good takes it along. NOTES.md says so, and it
   keeps the answer secret, but the ticket for `history` doesn't mention it.
