import random
import ./helpers { square }

fn top_row(own_mower: Square?, mowers: [Square]) -> Text {
  Panel { title: "", pattern: Pattern {}, own_mower, mowers }.row_text(0)
}

test "a mower between two others still shows" {
  expect top_row(none, ["b1", "a1", "c1"].map(name => square(name))) == "(.|.|.). . . . . . "
}

test "a row shows which squares have mowers, in whatever order they came" (seed: u8) {
  var rng = random.new(seed), seen = Map<Text, Int>()
  own = Square { column: rng.below(side), row: 0 }
  for taken in 0..1 << side {
    var mowers =
      Pattern.drawn_by((column, row) => row == 0 and (taken >> column) % 2 == 1).squares()
    if not mowers.has(own) { continue }
    rng.shuffle(edit mowers)
    expect seen.get_or_insert(top_row(own, mowers), taken) == taken
  }
}
