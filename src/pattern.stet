// Squares of the field, and patterns of mown squares.
must not panic

pub const side = 9
pub const area = side * side

pub type Coordinate = Int where 0 <= it < side

// Columns run from west to east, and rows from north to south.
pub data Square { column: Coordinate, row: Coordinate }

pub const center: Square = Square { column: side / 2, row: side / 2 }

// Returns none for a place outside the field.
pub fn Square.at(column: Int, row: Int) -> Square? {
  Square { column: try Coordinate.of(column), row: try Coordinate.of(row) }
}

// Reads a name such as "c4".
pub fn Square.parse(name: Str) -> Square? {
  [letter, digit] = name.bytes else return none
  Square.at(Int(letter) - 'a', Int(digit) - '1')
}

pub Square is Shown {
  fn text(self) -> Text { "{Char(u8(@column + 'a'))}{@row + 1}" }
}

pub table Direction | initials: Str | columns: i8 | rows: i8 {
  north             | "n"           | 0           | -1
  northeast         | "ne"          | 1           | -1
  east              | "e"           | 1           | 0
  southeast         | "se"          | 1           | 1
  south             | "s"           | 0           | 1
  southwest         | "sw"          | -1          | 1
  west              | "w"           | -1          | 0
  northwest         | "nw"          | -1          | -1
}

pub fn Square.neighbor(self, direction: Direction) -> Square? {
  Square.at(@column + direction.columns, @row + direction.rows)
}

// A square's position in reading order.
type Index = Int where 0 <= it < area

fn Square.index(self) -> Index { @row * side + @column }

fn Square.from_index(index: Index) -> Square { Square { column: index % side, row: index / side } }

pub data Pattern { mown: [Bool; area] = [false; area] }

pub fn Pattern.of(squares: [Square]) -> Pattern {
  var pattern = Pattern {}
  for square in squares { pattern.set(square, true) }
  pattern
}

pub fn Pattern.drawn_by(is_mown: fn(Coordinate, Coordinate) -> Bool) -> Pattern {
  var pattern = Pattern {}
  for row in 0..side {
    for column in 0..side { pattern.set(Square { column, row }, is_mown(column, row)) }
  }

  pattern
}

pub fn Pattern.set(edit self, square: Square, is_mown: Bool) { @mown[square.index()] = is_mown }

pub fn Pattern.has(self, square: Square) -> Bool { @mown[square.index()] }

// Nothing is mown outside the field.
pub fn Pattern.is_mown(self, column: Int, row: Int) -> Bool {
  Square.at(column, row) is some(square) and @has(square)
}

pub fn Pattern.row(self, row: Coordinate) -> [Bool] { @mown[row * side..(row + 1) * side] }

// The number of mown squares.
pub fn Pattern.size(self) -> Int {
  claim 0 <= result <= area

  @mown.count(is_mown => is_mown)
}

pub fn Pattern.is_empty(self) -> Bool { @size() == 0 }

pub fn Pattern.squares(self) -> List<Square> {
  var squares = List<Square>()
  for index, is_mown in @mown {
    if is_mown { squares.push(Square.from_index(index)) }
  }

  squares
}

// A shape is a group of mown squares that touch, by a side or a corner.
pub fn Pattern.shapes(self) -> List<List<Square>> {
  var rest = copy self, shapes = List<List<Square>>()
  for square in @squares() {
    if rest.has(square) { shapes.push(rest.remove_shape(square)) }
  }

  shapes
}

fn Pattern.remove_shape(edit self, start: Square) -> List<Square> {
  var shape = List<Square>(), frontier: List<Square> = [start]
  @set(start, false)
  while frontier.pop() is some(square) {
    decreases @size() + frontier.size

    spec left = @size() + frontier.size
    shape.push(square)
    for direction in Direction.all {
      invariant @size() + frontier.size <= left

      if square.neighbor(direction) is some(neighbor) and @has(neighbor) {
        @set(neighbor, false)
        frontier.push(neighbor)
      }
    }
  }

  shape
}
