import ./helpers { mown }

expect Square.parse("c4") == Square { column: 2, row: 3 }
expect ["", "a", "a0", "j1", "a10", "1a"].all(name => Square.parse(name) is none)

test "a square's name reads back" (square: Square) { expect Square.parse("{square}") == square }

test "a shape is joined at corners, but not across the field's edge" {
  shapes = mown("a1 b2 c3 i4 a5").shapes().map(shape => Pattern.of(shape))
  expect shapes == [mown("a1 b2 c3"), mown("i4"), mown("a5")]
}

test "each mown square is in one shape, and no two shapes touch" (squares: List<Square>) {
  pattern = Pattern.of(squares)
  shapes = pattern.shapes()
  expect Pattern.of(shapes.flat_map(shape => shape)) == pattern
  expect shapes.sum(shape => shape.size) == pattern.size()

  for index, shape in shapes {
    for other in shapes[..index].flat_map(earlier => earlier) {
      expect shape.all(
        own => (own.column - other.column).abs() > 1 or (own.row - other.row).abs() > 1
      )
    }
  }
}
