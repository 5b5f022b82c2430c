# Reviews

## 2027-01-08, at 4e7111d (after `later`)
**No bug found.** All of this was tried on the built server, over TCP.

- Random play against a separate model of the operations, the crop, the board and `later`: about
  4,500 nights over all seven levels, with 530 accepted `later`s, each kind of refusal, and over
  1,100 restarts. The two always agreed, and the slowest night took 0.27 s.
- 300 races of `later`, the last `sleep` and a route larger than the crop, half of them with a kill
  or a shutdown. Nothing that was announced was lost. Of 199 `later`s at once, one was accepted.
- `later` after the evening warning, with an empty field until the day ran out, at exactly the
  crop, and in saves made by two older builds. The build before `later` refuses a newer save.
- Capitals, CRLF, emoji, control characters, bad UTF-8, huge numbers, a line of 1,024 bytes, a line
  cut off by a disconnect, 200 connections that give no name, and a flood from 50 connections.
- A second server on the same data, and data that was linked, replaced while in use, damaged or cut
  short. A journal that's cut short opens at an earlier day, and the log says that it was cut.

### For the owner to decide
Each of these follows README.md and NOTES.md, but could hurt a game.

1. **`later` can win a level with no theory.** At level 1, rule mirror, I typed `later` and mowed
   the question plus a1. The reply was the answer plus i1. The same question came back, and a copy
   of that reply without i1 won. Should a near copy spoil the question, as an exact one does?
2. **`try` approves of theories that the level rules out.** At level 1, rule largest, after
   `mow c3 c6 e6`, `mow c3` and `mow c3`, `try mirror mirror` said "That fits every night so far,
   though other theories might too." Mowing the answer that it drew missed a settled question.
   Should `try` say that the rule has one step, as `pin` does?
3. **`later` can spend a right answer.** ann typed `answer 1`, which was right, and went to bed. bo
   typed `later` and slept. There was no win, and the next question couldn't be put off. Mowing the
   question itself after a `later` loses it too. No screen warns of either, or says why the
   question has changed. NOTES.md already asks about the first.
4. **`later` has a refusal that the ticket doesn't list.** With 25 squares mown and 20 crop, it says
   "Rake 5 first." NOTES.md already asks about this.
5. **An older save's question may not be back the next day.** An unsettled one, from before
   questions had to be settled, gave way to "They have no fair question yet", straight after the
   status had promised a question. It came back once an experiment had settled it.
6. **Day 30 can be a guess.** After 29 nights of `mow e5`, mirror, turn and largest all fit, and gave
   three different answers. README.md warns of this.
