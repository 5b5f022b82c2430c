// The operations that the visitors' rules are made of. A saved album is checked against its rule as
// it's read, so add a new operation instead of changing what an old one draws.
must not panic

import ./pattern { Coordinate, Direction, Pattern, Square, side }

const last = side - 1

// Early conversations use only the first few of these, so keep the easy ones at the top.
pub table Operation | meaning: Str {
  mirror            | "swaps east and west"
  turn              | "turns the whole field a quarter clockwise"
  slide             | "moves everything one square east; column i comes round to a"
  outline           | "keeps only the unmown squares that touch a shape"
  largest           | "keeps only the largest shape, or all that tie"
  grow              | "adds the squares north, south, east and west of each square"
  twin              | "adds the pattern's reflection, north to south"
  fall              | "drops every square south, to pile up at the edge"
  box               | "fills the smallest rectangle around each shape"
  smallest          | "keeps only the smallest shape, or all that tie"
  bridge            | "fills the gaps between squares in the same row"
  prune             | "removes each square that touches exactly one other"
}

// Operations in the order that they're applied: the visitors' rule, or a guess at it. A function
// that only reads them may borrow them as `[Operation]`.
pub type Steps = List<Operation>

pub fn Operation.apply(self, before: Pattern) -> Pattern {
  match self {
    :mirror => Pattern.drawn_by((column, row) => before.is_mown(last - column, row))
    :turn => Pattern.drawn_by((column, row) => before.is_mown(row, last - column))
    :slide => Pattern.drawn_by((column, row) => before.is_mown((column + last) % side, row))
    :outline => Pattern.drawn_by((column, row) => {
      not before.is_mown(column, row) and neighbor_count(before, column, row) > 0
    })
    :largest => {
      shapes = before.shapes()
      shapes_of_size(shapes, shapes.map(shape => shape.size).max())
    }
    :grow => Pattern.drawn_by((column, row) => {
      [-1, 0, 1].any(
        step => before.is_mown(column + step, row) or before.is_mown(column, row + step)
      )
    })
    :twin => Pattern.drawn_by((column, row) => {
      before.is_mown(column, row) or before.is_mown(column, last - row)
    })
    :fall => fall(before)
    :box => box(before)
    :smallest => {
      shapes = before.shapes()
      shapes_of_size(shapes, shapes.map(shape => shape.size).min())
    }
    :bridge => Pattern.drawn_by((column, row) => {
      squares = before.row(row)
      squares[..=column].has(true) and squares[column..].has(true)
    })
    :prune => Pattern.drawn_by((column, row) => {
      before.is_mown(column, row) and neighbor_count(before, column, row) != 1
    })
  }
}

// Applies a rule's operations in order.
pub fn apply_all(rule: [Operation], start: Pattern) -> Pattern {
  claim never panics
  claim terminates
  claim result == applied(rule, start)

  var current = start
  for operation in rule { current = operation.apply(current) }
  current
}

// The same, in a form that a proof can follow one step at a time.
pub spec fn applied(rule: [Operation], start: Pattern) -> Pattern {
  final = rule.last() else return start
  final.apply(applied(rule[..rule.size - 1], start))
}

fn neighbor_count(before: Pattern, column: Coordinate, row: Coordinate) -> Int {
  Direction.all.count(direction => before.is_mown(column + direction.columns, row + direction.rows))
}

fn shapes_of_size(shapes: [List<Square>], size: Int?) -> Pattern {
  Pattern.of(shapes.filter(shape => shape.size == size).flat_map(shape => shape))
}

fn fall(before: Pattern) -> Pattern {
  var after = Pattern {}
  for column in 0..side {
    var height = 0
    for row in 0..side {
      if before.is_mown(column, row) {
        after.set(Square { column, row: last - height }, true)
        height += 1
      }
    }
  }

  after
}

fn box(before: Pattern) -> Pattern {
  var after = Pattern {}
  for shape in before.shapes() {
    var west = last, east = 0, north = last, south = 0
    for square in shape {
      west = min(west, square.column)
      east = max(east, square.column)
      north = min(north, square.row)
      south = max(south, square.row)
    }

    for row in north..=south {
      for column in west..=east { after.set(Square { column, row }, true) }
    }
  }

  after
}
