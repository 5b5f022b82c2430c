# Answering the Crop Circles

This is a cooperative puzzle game, which you can play alone or with friends. By day, the village
mows a pattern into its barley. By night, visitors reply with another, always by the same secret
rule, such as "mirror, then grow". Your aim is to work out that rule from their replies. When they
draw a question, you show that you've understood by mowing the reply that they would give.

## Starting a game
Build the server and start it:

    stet build
    tmp/main --listen 127.0.0.1:9000

Each player then connects from a terminal of their own, with `nc` or any other line-by-line client:

    nc 127.0.0.1 9000

There are no passwords, so anyone who can reach the port can play. Players are trusted, and someone
with many connections can flood the others off the server, or make it hold about 1 GB of unread
replies. **Open the port only to people you trust.**

## Your first night
The server asks for a name, which is 1 to 16 letters or digits. Its greeting ends with the field,
just as `look` shows it. If you're alone in a new village, these three lines give your name, mow an
L, and bring the night:

    ann
    mow c3 c6 e6
    sleep

At dawn, you see what you mowed beside the visitors' reply:

    Night 1
       We mowed                 They replied
       a b c d e f g h i        a b c d e f g h i
    1  . . . . . . . . .     1  . . . . . . . . .
    2  . . . . . . . . .     2  . . . . . . . . .
    3  . . # . . . . . .     3  . . . . . . # . .
    4  . . # . . . . . .     4  . . . . . . # . .
    5  . . # . . . . . .     5  . . . . . . # . .
    6  . . # # # . . . .     6  . . . . # # # . .
    7  . . . . . . . . .     7  . . . . . . . . .
    8  . . . . . . . . .     8  . . . . . . . . .
    9  . . . . . . . . .     9  . . . . . . . . .

The picture on the right depends on the secret rule, which is chosen at random, so yours may differ.
Here the rule is mirror, and typing `try mirror` tests that guess:

    That fits every night so far, though other theories might too.

Under another rule, it shows where the guess goes wrong. Type `ops` to see what else the rule could
be. After two more nights like this, the visitors will usually draw a question. Mow your answer to
it, and type `sleep`.

## Commands
| Type | To |
|-|-|
| `look` | see the field |
| `mow c3 c6 f6` | go to c3, and mow a line to c6 and on to f6 |
| `mow east 3 sw 2` | mow from where you are |
| `rake c3 c6` | stand barley up again, and get the crop back |
| `drive north 2` | move without mowing |
| `sleep` | go to bed |
| `album`, `album 3` | see this conversation's nights, or one of them |
| `ops`, `ops outline` | list the operations that the rule may use, or see one at work |
| `try mirror grow` | test a theory against the album and, if it fits, apply it to the question |
| `pin mirror grow`, `unpin 2` | put a theory on the board, whether or not it fits, or take one off |
| `board` | list the pinned theories, and whether each fits or which night ruled it out |
| `trace 2` | see theory 2 at work, step by step, on the question or else on today's field |
| `trace 2 5` | see it at work on night 5's pattern or question, and then the visitors' reply |
| `answer 2` | make the field exactly theory 2's reply to the question |
| `later` | put the question off for one more experiment |
| `history` | list earlier conversations and their rules |
| `say hello`, `who`, `help`, `quit` | do what you'd expect |

## How the game goes
**Everyone mows the same field.** The visitors come when the day's five minutes run out, or as soon
as everyone has gone to bed. Each pattern that they reply to is an *experiment*, and goes in the
album. Whoever joins an empty village finds the field as it was left, and gets the day's full time
again. Joining other players leaves the clock alone.

**The crop is shared.** A *conversation* is the run of nights under one rule, and it starts with 20
squares to spend. Only 6 grow back after each experiment, up to 20.

**After a few experiments, the visitors draw a question.** The village gets a day of twice the usual
length, and free crop, to mow what they would reply. After a wrong answer, they draw the right one,
and the conversation goes on. A right answer reveals the rule and begins the next of seven levels.
Rules grow from one step out of six operations to five steps out of twelve. Levels 3 and 5 add
operations and no steps, so a new rule there has at least one that its level added: twin, fall or
box at level 3, and smallest, bridge or prune at level 5.

**The album settles the answer.** A theory is the level's number of steps, out of its operations.
The visitors only ask a question if every theory that fits the whole album gives it the same answer.
If they have no fair question yet, show them something different. `try` takes any steps, but if they
fit the album and aren't a theory of this level, it says so and draws no answer.

**Think together on the board.** Anyone can pin a theory, or unpin anyone's. While you mow an
experiment, a line such as "Tonight tells these apart: 1 3 | 2" groups the pinned theories that fit
by their reply to it, and dawn says which were ruled out. The board holds eight. When it's full, the
lowest-numbered theory that's ruled out makes way, and if all eight fit, the pin is refused.
`answer` mows a fitting theory's reply for you. It counts as one route, so anyone may still change
the field before night. When a conversation ends, dawn credits the theories that are still standing,
and the board is cleared.

**If you need one more experiment, type `later`.** Today becomes an ordinary experiment day, with the
field and the clock as they were, so first rake up any squares that the crop won't cover. The same
question is back at the dawn after the experiment, unless that puts its answer in the album, as
mowing the question or its answer would. Dawn then says that it isn't back, and the visitors look
for another. They won't wait again until they've judged an answer, and never on day 30.

**Day 30 is the last chance.** The visitors leave a question for it, however many experiments were
still due, and even straight after a miss. If they can't find one that the album settles, they ask
another, so this is the one day when you may have to guess. If that night brings no win, they reveal
their rule and begin another conversation at the same level.

## Running the server
The game is saved as you play, in ./data, and `--data FOLDER` saves it somewhere else. To change the
length of a day, pass a time from 1s to 24h, as in `--day 2m`.

## When lines arrive together
**Changes take their turns.** Routes, answers, `later`s, pins and unpins take effect in the order
that they arrived. Those that arrive at night wait for dawn, and keep their places. A line arrives
when the server reads it, so the order has these limits:
- After a burst of 100 lines, a connection's are let through at ten a second. One that's held back
  arrives when it's let through.
- A connection's lines are also held back while 200 of them are waiting to be carried out, and while
  it's so far behind with its reading that the server can't send it any more.
- Lines that different players send within a few milliseconds may arrive in either order, and that
  margin is wider while the server is overloaded.

**A question can't be slept through unseen.** You may send lines ahead into an experiment day, but a
`sleep` that arrived before a question's dawn never counts for that day. Type it again when the
answer is ready.

## What's proved
The proofs are about the game's rules and what's saved. That a typed line reaches the right rule,
and that the screen shows the result, is only tested. A command that the rules accept can still fail
if it can't be saved, and its player is then told. `stet prove --list-claims` lists the exact claims.

- **Replies.** A conversation's rule never changes, and every experiment gets that rule's reply.
- **Answers.** An answer wins exactly when the saved field is the rule's reply to the question, and
  that reply isn't any picture in the conversation's album.
- **Fair questions.** Before day 30, a question is *settled* when it's asked: every theory of the
  level that fits the album gives the winning answer. One that was already open in an older save
  needn't be. If the visitors think of a question that's settled and allowed, they choose such a one.
  That proof uses their own check of what's allowed, so it's only tested that enough get through.
- **Levels.** A conversation ends only on a win or on its thirtieth night, and the rule that then
  goes in the history is the one that was used. Only a win raises the level. The next rule has its
  level's steps and operations, and is never the last one again, even written another way.
- **Crop.** An experiment never takes more than the day's crop, which is from 6 to 20. An answer is
  never refused for want of crop.
- **Theories.** The board says that a theory fits exactly when it gives every reply in the album,
  and so does `try` once the album has a page. The answer that `try` or `answer` works out for a
  settled question is right. A pin never displaces a theory that fits, and the board never changes
  what the visitors do.
- **Putting a question off** is never a miss, and leaves the rule, the album, the board, the field
  and the crop alone. After one experiment, the question is back if it's settled and still allowed.
- **Saved changes.** Each does just one thing: it founds the village, changes the field, changes the
  board, puts a question off, or passes one night on the saved field. New code has to prove the
  same (`State.rules`). A refused change leaves the village as it was.
- **The secret.** Two games that differ only in their rule give the screens the same facts, and any
  route, pin, unpin, `answer` or `later` has the same result in both. Until the conversation ends, a
  night shows only its page and the next question. But which question the visitors ask, or that they
  have no fair one, is a hint. The proof leaves that out, says nothing of timing, and trusts the seven
  short functions in src/state.stet that pass those facts on.
- **Panics.** No index or sum in src/ can go out of range, short of a count that passes 2^63.
  Operations and routes always end and never panic, and the rules of a night and its screen never
  panic. The search for a new rule isn't proved to end. Two things are assumed, and checked as the
  server runs: that the village has been founded, and that a player whose name is looked up is in the
  field. In the clock's task, a failure of either could stop the server, as could a panic inside the
  libraries or running out of memory.

## What's only tested
- The proofs take on trust what each operation draws, which squares a route crosses, and the
  counting of squares. Tests compare those with plain versions.
- Tests check when a question is due, that one always is on day 30, that the visitors keep finding
  them, that a question needs every step, and that no shorter rule would do.
- They check the reading of commands, the clock, the limits on connections and the screens, including
  what the board, `trace` and dawn say. One compares what players are sent under two different rules,
  during one question day.
- They check who wakes, and that changes take effect and are heard of in the order that they arrived,
  even when players act at once or as night falls. They check that a `sleep` from before a question
  doesn't count for its day, and that a shutdown doesn't end the day of a player who is awake.
- They check that a change or a night which was shown survives a crash, that older saves still open,
  and that any other panic while a night is worked out only makes the day start over.
- A script checks that a night takes under a second at level 7, with a long album that rules out
  very little.

## The code
The program is in src/. To check a change, run `stet prove --thorough` and then
`stet test --thorough --scripts`.
- The game's rules never wait. They're in pattern, operation, puzzle, conversation, mower,
  noticeboard and village.
- theory tests steps against an album and finds the theories that fit, and theory_proof shows that
  it misses none. verdict decides what `try` says.
- protocol reads a line, and picture, view and guide write the screens.
- state saves the village, and the limits in package.stet keep the rest of the code away from the
  saved rule. Screens are drawn from a `Sight`, and secrecy has the proofs about what that shows.
- crew holds what the connections share. It's made of the roster of players, the lineup of what
  they've sent, an outbox for each, and the day, which says when night falls.
- main starts the server. talk reads and writes a connection, commands carries out its lines in a
  second task, and nights brings the visitors and announces the dawn.

A module's tests are beside it, in a .tests file. The scenes in src/scenes/ play the whole server on
a simulated network, disk and clock, with a file for each subject. The scripts in test/ run the
built server, for speed and load.
