# Reviews

## 2027-01-08, at 4e7111d (after `later`)
**No bug found.** All of this was tried on the built server, over TCP.

- Random play against a separate model of the operations, the crop, the board and `later`: about
  4,500 nights over all seven levels, with 530 accepted `later`s, each kind of refusal, and over
  1,100 restarts. The two always agreed, and the slowest night took 0.27 s.
- 300 races of `later`, the last `sleep` and a route larger than the crop, half of them with a kill
  or a shutdown. Nothing that was announced was lost. Of 199 `later`s at once, one was accepted.
- `later` after the evening warning, with an empty field until the day ran out, at exactly the
  crop, and in saves made by two older builds. The build before `later` refuses a newer save.
- Capitals, CRLF, emoji, control characters, bad UTF-8, huge numbers, a line of 1,024 bytes, a line
  cut off by a disconnect, 200 connections that give no name, and a flood from 50 connections.
- A second server on the same data, and data that was linked, replaced while in use, damaged or cut
  short. A journal that's cut short opens at an earlier day, and the log says that it was cut.

### For the owner to decide
Each of these follows README.md and NOTES.md, but could hurt a game.

1. **`later` can win a level with no theory.** At level 1, rule mirror, I typed `later` and mowed
   the question plus a1. The reply was the answer plus i1. The same question came back, and a copy
   of that reply without i1 won. Should a near copy spoil the question, as an exact one does?
2. **`try` approves of theories that the level rules out.** At level 1, rule largest, after
   `mow c3 c6 e6`, `mow c3` and `mow c3`, `try mirror mirror` said "That fits every night so far,
   though other theories might too." Mowing the answer that it drew missed a settled question.
   Should `try` say that the rule has one step, as `pin` does?
3. **`later` can spend a right answer.** ann typed `answer 1`, which was right, and went to bed. bo
   typed `later` and slept. There was no win, and the next question couldn't be put off. Mowing the
   question itself after a `later` loses it too. No screen warns of either, or says why the
   question has changed. NOTES.md already asks about the first.
4. **`later` has a refusal that the ticket doesn't list.** With 25 squares mown and 20 crop, it says
   "Rake 5 first." NOTES.md already asks about this.
5. **An older save's question may not be back the next day.** An unsettled one, from before
   questions had to be settled, gave way to "They have no fair question yet", straight after the
   status had promised a question. It came back once an experiment had settled it.
6. **Day 30 can be a guess.** After 29 nights of `mow e5`, mirror, turn and largest all fit, and gave
   three different answers. README.md warns of this.

## 2027-01-08, at e672c3c (a second look)
**One bug found.**

### Bug: commands that arrive at night aren't saved in the order that they arrived
NOTES.md says "Routes, answers, `later`s, pins and unpins are saved one at a time, in the order that
they arrive", and that a route which arrives at night is driven after dawn.

**Input.** On the built server, play to day 7 of level 7, whose night takes about 50 ms. Something
is mown, and ann is in bed. bo types the last `sleep`. ann sends `mow a1` 10 ms after it, and bo
sends `rake a1` 30 ms after it.

**Right answer.** ann mows a1 and then bo rakes it, so day 8's field is empty.

**What it did.** bo's route went first, and a1 stayed mown, in 30 of 30 runs.

The same night went wrong in these ways too. Times are from bo's `sleep`, and cy is another sleeper.

| At 10 ms | Then | Right answer | What it did | Runs |
|-|-|-|-|-|
| ann: `mow a1` | bo, at 30 ms: `answer 1`, which is right and has no a1. Both sleep again after dawn. | a win | **a miss** | 24 of 25 |
| ann: `pin mirror turn slide grow twin` | bo, at 30 ms: the same | the pin is ann's | it's bo's | 30 of 30 |
| ann: `mow a1` and `mow a2`, as two lines | cy, at 30 ms: `rake a2` | only a1 is mown | a2 is too | 30 of 30 |
| ann: `look` and `mow a1`, as two lines | cy, at 30 ms: `rake a1` | nothing is mown | a1 is mown | 30 of 30 |
| ann: `mow a1` | cy, from 45 ms on but before dawn is heard: `rake a1` | nothing is mown | a1 is mown | 8 of 272 |

People typing will seldom meet it, since the longest night that I saw took 0.31 s.

It also shows at level 1, in a scene with `set_disk_fault(:slow(500ms))`. ann has mown c3 and is in
bed. Inside `simulate(only: [], …)`, 100 ms apart, bo sends `sleep`, bo sends `mow a1` and ann sends
`rake a1`, and a1 stays mown. That's the opposite order to the one that fails on the built server,
so try both.

### What else I tried
All of this was on the built server, and found no other bug.

- 46 wins without a restart, past the history's 20 and a shrinking of the data folder. 16 level 7
  conversations that ran to night 30, each of which had a last question.
- Up to 190 players who came, mowed, pinned, looked and left, with days as short as a second. I
  compared about 600,000 screens and 4,000 dawns with the news that each player had been sent.
- Saves that fail for a route, a pin, a `later` and a night, and then work again, and then a kill.
- A real hour of silence, a player who stops reading, a half-closed connection, and lines after
  `quit`. SIGINT, SIGHUP and SIGTERM in mid-line, and a server suspended past nightfall.
- Odd routes, numbers and names, a theory of 255 steps, and the limits of `--day`.

### For the owner to decide
1. **A late route and `sleep` can throw a question away unseen.** Playing alone, I sent `mow a1` and
   `sleep` together, just after the clock had brought night 7. That dawn's question was missed at
   once, with a1 as the answer. A late `sleep` alone does no harm. Should a `sleep` that was sent
   before dawn count for the new day?
2. **A newcomer gets only what was left of the day.** ann left with 0.1 s of a question day to go.
   When bo joined, the question was missed before he could have read it. Should a village that was
   empty get the full time again, as it does after a restart?
3. **On a busy server, a screen can be one route ahead of the news.** It showed c4 as mown just
   before the line that said who mowed it. That was about 1 screen in 500 with 190 players, and none
   with two. I saw no screen that was behind the news.
