// Teaches the game.
import ./operation { Operation }
import ./pattern { Pattern }
import ./picture { Panel, side_by_side }
import ./puzzle { Level }

pub const introduction = """
  Something answers whatever this village mows into its barley. It always follows
  the same secret rule. Mow a pattern, sleep, and study the reply. When the
  visitors draw a question of their own, mow what they would reply to it.

  Try "mow c3 c6 e6" and then "sleep". Type "help" for the rest.
  """

pub const help = """
  look               show the field: # is mown, [ ] is you, ( ) is someone else
  mow c3             go to c3 and mow it
  mow c3 c6 f6       go to c3, and mow a line to c6 and on to f6
  mow east 3 sw 2    mow from where you are: n, ne, e, se, s, sw, w or nw
  rake c3 c6         like mow, but stands the barley up and gives the crop back
  drive north 2      like mow, but leaves the barley alone
                     These can share a line: mow a1 c1 mow h8 rake b1
  sleep              go to bed; night comes early once everyone has
  album, album 3     show this conversation's nights, or one of them
  ops, ops outline   list the operations that the rule may use, or show one
  try mirror grow    test a theory against the album; it costs nothing
  pin mirror grow    put a theory on the village's board, which holds eight
  unpin 2            take theory 2 off the board
  board              list the pinned theories, and whether each fits the album
  trace 2            draw theory 2's steps on the question, or on today's field
  trace 2 5          draw its steps on night 5's pattern, and then their reply
  answer 2           make the field theory 2's reply to the question
  later              put the question off for one experiment; not twice running
  history            list earlier conversations and their rules
  say hello          talk to the village
  who                list the players
  quit               go home
  """

pub fn operations(level: Level) -> Text {
  lines = puzzle.vocabulary(level).map(step => "{step.name.pad_end(10)}{step.meaning}")
  "{lines.join("\n")}\nA shape is squares that touch by a side or a corner. A rule may repeat a step."
}

const sample_rows = [
  ".........",
  ".#....#..",
  ".#.......",
  ".###.....",
  ".........",
  ".........",
  "......#..",
  ".....#...",
  ".........",
]

pub fn demonstration(step: Operation) -> Text {
  sample = Pattern.drawn_by((column, row) => sample_rows[row][column] == '#')
  before = Panel { title: "Before", pattern: sample }
  after = Panel { title: "After", pattern: step.apply(sample) }
  "{step.name} {step.meaning}.\n{side_by_side([before, after])}"
}
