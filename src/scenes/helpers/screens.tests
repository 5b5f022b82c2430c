// Reads what the server has sent.
import /src/pattern { Pattern }

pub const evening_warning = "* Lights are gathering over the hill. The visitors come in 1:00.\n"
pub const one_more_experiment = "They'll ask a question after 1 more experiment."
pub const nothing_to_put_off = "There's no question to put off.\n"
pub const too_late = "It's day 30, so there's no time for another experiment.\n"
pub const put_off_news = """
  * ann puts the question off for one more experiment.
  If we mow the question or its answer tonight, it won't come back.

  """

// Reads every picture on a screen, from left to right and then downward.
pub fn read_pictures(screen: Str) -> List<Pattern> {
  lines = screen.lines()
  var pictures = List<Pattern>()
  for top, line in lines {
    for panel in 0..line.count("a b c d e f g h i") {
      pictures.push(
        Pattern.drawn_by((column, row) => lines[top + 1 + row][25 * panel + 3 + 2 * column] == '#')
      )
    }
  }

  pictures
}

// Returns the titles above each row of pictures.
pub fn read_titles(screen: Str) -> List<Text> {
  lines = screen.lines()
  var titles = List<Text>()
  for at, line in lines {
    if line.contains("a b c d e f g h i") { titles.push(lines[at - 1].words().list().join(" ")) }
  }

  titles
}

// Returns the number that follows each `label`.
pub fn figures(screen: Str, label: Str) -> List<Int> {
  screen.split_text(label).list()[1..].map(rest => {
    rest[..rest.bytes.skip(0, ascii_set("0123456789"))].to_int() else panic("no number")
  })
}

// Returns what follows the first countdown, which is the last line of a dawn.
pub fn after_dawn(screens: Str) -> Text {
  countdown = screens.cut_text("The visitors come in ").1 else panic("there was no dawn")
  countdown.cut('\n').1 else panic("the line has no end")
}
