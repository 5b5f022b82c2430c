# Answering the Crop Circles

A cooperative puzzle game, played over a plain line-by-line TCP connection. Something answers
whatever the village mows into its barley, by a secret rule. Work out the rule together.

    stet build
    tmp/main --listen 127.0.0.1:9000

Then each player runs `nc 127.0.0.1 9000`, or any client like it, and types a name.
`--day 2m` changes the length of a day from five minutes, and `--data FOLDER` saves the game
somewhere other than ./data. There are no passwords: anyone who can reach the port can play.

## How to play
**By day,** everyone drives a mower over the same field. The visitors come when the day runs out,
or as soon as everyone has gone to bed. After `mow c3 c6 e6` and `sleep`, you might see:

    Night 1
       We mowed                 They replied
       a b c d e f g h i        a b c d e f g h i
    1  . . . . . . . . .     1  . . . . . . . . .
    2  . . . . . . . . .     2  . . . . . . . . .
    3  . . # . . . . . .     3  . . . . . . # . .
    4  . . # . . . . . .     4  . . . . . . # . .
    5  . . # . . . . . .     5  . . . . . . # . .
    6  . . # # # . . . .     6  . . . . # # # . .
    7  . . . . . . . . .     7  . . . . . . . . .
    8  . . . . . . . . .     8  . . . . . . . . .
    9  . . . . . . . . .     9  . . . . . . . . .

**The crop is shared.** A conversation starts with 20 squares to spend. Only 6 grow back after each
experiment, up to 20.

**After a few experiments, the visitors draw a question.** The village gets a day of twice the usual
length, and free crop, to mow what they would reply. A right answer reveals the rule and begins the
next of seven levels. Rules grow from one step out of six operations to five steps out of twelve.

| Type | To |
|-|-|
| `look` | see the field |
| `mow c3 c6 f6` | go to c3, and mow a line to c6 and on to f6 |
| `mow east 3 sw 2` | mow from where you are |
| `rake c3 c6` | stand barley up again, and get the crop back |
| `drive north 2` | move without mowing |
| `sleep` | go to bed |
| `album`, `album 3` | see this conversation's nights, or one of them |
| `ops`, `ops outline` | list the operations that the rule may use, or see one at work |
| `try mirror grow` | test a theory against the album and, if it fits, apply it to the question |
| `history` | list earlier conversations and their rules |
| `say hello`, `who`, `help`, `quit` | do what you'd expect |

## What's proved
- A conversation's rule never changes, and every experiment gets that rule's reply. So the album
  never has two different replies to one pattern.
- An answer wins exactly when its squares are the rule's reply to the question.
- The answer to an open question isn't any picture in that conversation's album.
- A win raises the level by one, up to the seventh, and nothing else changes it. Each level is set
  to have more steps or more operations than the last, and fewer of neither.
- An experiment never has more squares than the day's crop, which is always from 6 to 20. A refused
  route leaves the field as it was, and an answer is never refused for want of crop.
- No pattern makes an operation panic.

The rest is only tested. That includes what each operation draws, how squares are counted and routes
are driven, that the field the players mowed is what gets judged, that the visitors keep finding
questions, the screens, the clock, players who act at once, and that a night which was shown
survives a crash.

## The code
All of it is in src/.
- The game's rules never wait: pattern, operation, puzzle, conversation, mower and village.
- protocol reads a line, and picture, view and guide write the screens.
- state saves the village, and crew has the players who are connected and their clock.
- talk runs a connection, commands carries out its lines, and nights ends each day.
