# Answering the Crop Circles

A cooperative puzzle game, played over a plain line-by-line TCP connection. Something answers
whatever the village mows into its barley, by a secret rule. Work out the rule together.

    stet build
    tmp/main --listen 127.0.0.1:9000

Then each player runs `nc 127.0.0.1 9000`, or any client like it, and types a name.
`--day 2m` changes the length of a day from five minutes, and `--data FOLDER` saves the game
somewhere other than ./data. There are no passwords: anyone who can reach the port can play.
Players are trusted, and someone with many connections can flood the others off the server, or make
it hold about 1 GB of unread replies, so open the port only to people you trust.

## How to play
**By day,** everyone drives a mower over the same field. The visitors come when the day runs out,
or as soon as everyone has gone to bed. After `mow c3 c6 e6` and `sleep`, you might see:

    Night 1
       We mowed                 They replied
       a b c d e f g h i        a b c d e f g h i
    1  . . . . . . . . .     1  . . . . . . . . .
    2  . . . . . . . . .     2  . . . . . . . . .
    3  . . # . . . . . .     3  . . . . . . # . .
    4  . . # . . . . . .     4  . . . . . . # . .
    5  . . # . . . . . .     5  . . . . . . # . .
    6  . . # # # . . . .     6  . . . . # # # . .
    7  . . . . . . . . .     7  . . . . . . . . .
    8  . . . . . . . . .     8  . . . . . . . . .
    9  . . . . . . . . .     9  . . . . . . . . .

Whoever joins an empty village finds the field as it was left, and gets the day's full time again.
Joining other players leaves the clock alone.

**The crop is shared.** A conversation starts with 20 squares to spend. Only 6 grow back after each
experiment, up to 20.

**After a few experiments, the visitors draw a question.** The village gets a day of twice the usual
length, and free crop, to mow what they would reply. A right answer reveals the rule and begins the
next of seven levels. Rules grow from one step out of six operations to five steps out of twelve.
Levels 3 and 5 add operations and no steps, so a new rule there has at least one that its level
added: twin, fall or box at level 3, and smallest, bridge or prune at level 5.

**A question can't be slept through unseen.** You may send lines ahead into an experiment day, but a
`sleep` that arrived before a question's dawn never counts for that day. Type it again when the
answer is ready.

**The album settles the answer.** A theory is the level's number of steps, out of its operations.
The visitors only ask a question if every theory that fits the whole album gives it the same answer.
If they have no fair question yet, show them something different. `try` takes any steps, but if they
fit the album and aren't a theory of this level, it says so and draws no answer.

**If you need one more experiment, type `later`.** Today becomes an ordinary experiment day, with the
field and the clock as they were, so first rake up any squares that the crop won't cover. The same
question is back at the dawn after the experiment, unless that puts its answer in the album, as
mowing the question or its answer would. Dawn then says that it isn't back, and the visitors look
for another. They won't wait again until they've judged an answer, and never on day 30.

**Day 30 is the last chance, and the one exception.** The visitors leave a question for it, however
many experiments were still due, and even straight after a miss. If they can't find one that the
album settles, they ask another, and you may have to guess.

**Think together on the board.** Anyone can pin a theory, or unpin anyone's. While you mow an
experiment, a line such as "Tonight tells these apart: 1 3 | 2" groups the pinned theories that fit
by their reply to it, and dawn says which were ruled out. The board holds eight. When it's full, the
lowest-numbered theory that's ruled out makes way, and if all eight fit, the pin is refused.
`answer` mows a fitting theory's reply for you. It counts as one route, so anyone may still change
the field before night. When a conversation ends, dawn credits the theories that are still standing,
and the board is cleared.

**Changes take their turns.** Routes, answers, `later`s, pins and unpins take effect in the order
that they arrived. Those that arrive at night wait for dawn, and keep their places. A line arrives
when the server reads it, so the order has these limits:
- After a burst of 100 lines, a connection's are let through at ten a second. One that's held back
  arrives when it's let through.
- A connection's lines are also held back while 200 of them are waiting to be carried out, and while
  it's so far behind with its reading that the server can't send it any more.
- Lines that different players send within a few milliseconds may arrive in either order, and that
  margin is wider while the server is overloaded.

| Type | To |
|-|-|
| `look` | see the field |
| `mow c3 c6 f6` | go to c3, and mow a line to c6 and on to f6 |
| `mow east 3 sw 2` | mow from where you are |
| `rake c3 c6` | stand barley up again, and get the crop back |
| `drive north 2` | move without mowing |
| `sleep` | go to bed |
| `album`, `album 3` | see this conversation's nights, or one of them |
| `ops`, `ops outline` | list the operations that the rule may use, or see one at work |
| `try mirror grow` | test a theory against the album and, if it fits, apply it to the question |
| `pin mirror grow`, `unpin 2` | put a theory on the board, whether or not it fits, or take one off |
| `board` | list the pinned theories, and whether each fits or which night ruled it out |
| `trace 2` | see theory 2 at work, step by step, on the question or else on today's field |
| `trace 2 5` | see it at work on night 5's pattern or question, and then the visitors' reply |
| `answer 2` | make the field exactly theory 2's reply to the question |
| `later` | put the question off for one more experiment |
| `history` | list earlier conversations and their rules |
| `say hello`, `who`, `help`, `quit` | do what you'd expect |

## What's proved
The proofs are about the game's rules and what's saved. That a typed line reaches the right rule,
and that the screen shows the result, is only tested. A command that the rules accept can still fail
if it can't be saved, and its player is then told.

**The game**
- A conversation's rule never changes, and every experiment gets that rule's reply. So the album
  never has two different replies to one pattern.
- An answer wins exactly when the saved field is the rule's reply to the question.
- The answer to an open question isn't any picture in that conversation's album. When a question is
  asked, its answer has 1 to 30 squares, and isn't the question itself.
- Before day 30, a question is *settled* when it's asked: any theory that fits the whole album gives
  the winning answer. That covers only theories with the level's number of steps, out of its
  operations. A question that was already open in an older save needn't be settled.
- Once the album has a page, `try` approves of exactly the theories of the level that fit it. So any
  answer that it works out for a settled question is the right one.
- If any question that the visitors think of is both allowed and settled, they choose such a one.
  For day 30, they choose a question if any is allowed. The proofs use the visitors' own check of
  what's allowed, so it's only tested that this lets enough questions through.
- A conversation ends on a win or on its thirtieth night, and at no other time. The rule that then
  goes in the history is the one that was used. Until then, each night adds one page to the album
  and changes no other.
- A win raises the level by one, up to the seventh, and nothing else changes it. Each level is set
  to have more steps or more operations than the last, and fewer of neither. A new rule has its
  level's number of steps, out of its level's operations, and at level 3 or 5 it has one that the
  level added. It's never the rule that was just revealed, even written another way.
- An experiment never has more squares than the day's crop, which is always from 6 to 20. The
  village refuses a route only if it leaves the field, or makes an experiment that's larger than the
  crop. So an answer is never refused for want of crop. A refused route changes nothing
  in the village.

**The board**
- A theory's verdict is "fits" exactly when it gives the reply on every page of the album, so the
  rule itself always fits. The night that rules one out is the earliest that it gets wrong.
- `answer` is accepted exactly when there's a question and that theory is pinned and fits. It makes
  the field that theory's reply, and changes nothing else in the village. If the question is
  settled, a night on that field wins.
- A pin is refused exactly when it doesn't suit the level, its steps are already pinned, or eight
  theories fit. It can only displace the lowest-numbered theory that's ruled out, from a full board.
  An unpin removes just its own theory. A refused pin, unpin or answer changes nothing.
- Given the same random numbers, two games that differ only in their boards get the same reply, the
  same verdict, the same next question and the same next rule.

**Putting a question off**
- `later` is accepted exactly when there's a question, it's before day 30, the crop covers what's
  mown, and none has been accepted since the conversation began or an answer was last judged. A
  refused one changes nothing in the village.
- It's never a miss. It leaves the rule, the level, the album, the board, the field and the crop as
  they were, with a question due after one experiment.
- After that experiment, the same question is back if it's settled and still allowed. All that's
  proved of a new question holds for one that comes back.

**Every saved change** does just one thing: it founds the village, changes the field, changes the
board, puts a question off, or passes one night on the field as it was saved. Any new code has to
prove the same, and the server also checks it on each change (`State.rules`).
- No change swaps the conversation before it ends, drops one of its pages or judges another field.
- A theory's number isn't used again within a conversation.
- A night keeps the board, unless it ends the conversation. Then the board is emptied.
- A `later` is remembered until an answer is judged or the conversation ends.

**The secret.** Screens are drawn from a `Sight`, and the limits in package.stet keep their code
away from the saved game. Two games that differ only in their rule, and so in their answer, give the
same Sight, and any route, pin, unpin, `answer` or `later` gets the same result or refusal in both.
Until the conversation ends, a night shows nothing more of the rule than its page and the next
question.
- The visitors choose a question to suit their rule, so which one they ask, or that they have no
  fair one yet, is a hint. The proof leaves that out, and says nothing of timing.
- The proof trusts the seven short functions in state.stet that pass those values on. A test
  compares what players are sent under two different rules, during one question day.

**Panics.** No index or sum in src/ can go out of range, short of a count that passes 2^63.
Operations and routes always end. They never panic, and nor do the rules of a night or its screen.
- Two things are assumed, and checked as the server runs: that the village has been founded, and
  that a player whose name is looked up is in the field. In the clock's task, a failure of either
  could stop the server, as could a panic inside the libraries or running out of memory.
- Any other panic while a night is worked out only makes the day start over. That's tested.
- The search for a new rule isn't proved to end.

## What's only tested
- What each operation draws, which squares a route crosses, and the counting of squares. The proofs
  take those on trust, and tests compare them with plain versions.
- That the visitors keep finding questions, that a question needs every step, and that no shorter
  rule would do.
- When a question is due, including that one always is on day 30.
- That a night takes under a second at level 7, with a long album that rules out very little.
- Reading commands, the screens, the clock, and the limits on connections.
- How the board's verdicts are listed, which theories tonight tells apart, which ones dawn names,
  and what `trace` draws.
- That `answer` and `later` take their turns and wake their player as a route does, that `later`
  leaves the clock alone, and that a pin wakes nobody.
- Players who act at once, including those who mow or rake as another's `sleep` or the clock brings
  the night, or who pin, answer or type `later` at night, and that each hears of what happened in
  its order.
- That changes take effect in the order that they arrived, that a `sleep` which arrived before a
  question doesn't count for its day, and that a newcomer to an empty village gets a whole day.
- That dawn says when a question that was put off isn't back.
- That a shutdown doesn't end the day of a player who is awake.
- That mowing, a pin, an unpin, a `later` or a night which was shown survives a crash.
- That a game which was saved before there was a board, or a `later`, still opens.

## The code
All of it is in src/.
- The game's rules never wait: pattern, operation, puzzle, conversation, mower, noticeboard and
  village.
- theory finds the theories that fit an album, and theory_proof shows that it misses none.
- protocol reads a line, and picture, view and guide write the screens.
- state saves the village and keeps its rule from the rest, and secrecy has the proofs of that.
- crew has the players who are connected, and their clock. lineup keeps what they've sent in order.
- talk reads and writes a connection, commands carries out its lines in a second task, and nights
  ends each day.
