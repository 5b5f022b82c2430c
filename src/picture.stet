// Draws patterns as text, up to three abreast in 80 columns.
import ./pattern { Coordinate, Pattern, Square, side }

const panel_width = 25
const max_abreast = 3

pub data Panel {
  title: Text,
  pattern: Pattern,
  own_mower: Square? = none,
  mowers: List<Square> = [],
}

pub fn side_by_side(panels: [Panel]) -> Text {
  drawn = panels.map(panel => panel.lines())
  rows = List.filled_by(side + 2, row => {
    copy drawn.map(lines => lines[row].pad_end(panel_width)).join("").trim_end()
  })

  rows.join("\n")
}

pub fn in_rows(panels: [Panel]) -> Text {
  panels.chunks(max_abreast).map(row => side_by_side(row)).join("\n\n")
}

fn Panel.lines(self) -> List<Text> {
  var lines: List<Text> = ["   {@title}", "   a b c d e f g h i"]
  for row in 0..side { lines.push("{row + 1} {@row_text(row)}") }
  lines
}

// A row's squares, with a gap on each side of every one.
type Cells = [u8; 2 * side + 1]

// A mower is drawn in the gaps on each side of its square, so that it never hides what's mown.
fn Panel.row_text(self, row: Coordinate) -> Text {
  var cells: Cells = [' '; 2 * side + 1]
  for column, is_mown in @pattern.row(row) {
    cells[2 * column + 1] = if is_mown { '#' } else { '.' }
  }

  taken = Pattern.of(@mowers)
  for gap in 0..=side {
    cells[2 * gap] = gap_mark(taken.is_mown(gap - 1, row), taken.is_mown(gap, row))
  }

  if @own_mower is some(mower) and mower.row == row {
    cells[2 * mower.column] = '['
    cells[2 * mower.column + 2] = ']'
  }

  cells.utf8_lossy()
}

table gap_mark(has_mower_west: Bool, has_mower_east: Bool) -> u8 {
  false | false => ' '
  false | true  => '('
  true  | false => ')'
  true  | true  => '|'
}
