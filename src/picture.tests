import ./helpers { square }

fn top_row(own_mower: Square?, mowers: [Square]) -> Text {
  Panel { title: "", pattern: Pattern {}, own_mower, mowers }.row_text(0)
}

test "a mower between two others still shows" {
  expect top_row(none, ["b1", "a1", "c1"].map(name => square(name))) == "(.|.|.). . . . . . "
}
