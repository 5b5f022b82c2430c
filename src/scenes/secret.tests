// Nothing that players are sent gives the rule away.
import server/scenarios { checkpoint, set_disk_fault }
import /src/main { with_game }
import /src/operation { Operation }
import ./helpers/games { question_under_rule }
import ./helpers/players { join, receive, send }

with scenarios

// Returns all that Ann and Bo are sent, and the log, while they try everything short of a night.
fn pry(step: Operation) -> Text {
  var lines: List<Text> = [
    "look", "album", "album 1", "album 2", "history", "ops", "help", "who", "say hi", "dance",
    "sleep", "mow north 8", "mow i1 i2 mow g7", "look", "rake i1 i2 rake g7", "mow a1 a2", "sleep",
  ]
  for other in Operation.all { lines += ["try {other.name}", "ops {other.name}"] }
  for at, other in Operation.all[..7] {
    number = at + 1
    lines += ["pin {other.name}", "trace {number}", "trace {number} 1", "answer {number}", "board"]
  }

  lines += ["unpin 1", "later", "later", "look", "board", "sleep"]

  var screens = ""
  with_game(question_under_rule(step), () => {
    since = checkpoint()
    screens = send("ann", "ann") + send("bo", "bo")
    for line in lines { screens += send("ann", line) + receive("bo") }
    set_disk_fault(:full)
    screens += send("ann", "mow a9") + send("bo", "sleep") + since.log_lines().join("\n")
  })

  screens
}

test "two rules that fit the album can't be told apart, even by mowing either one's answer" {
  screens = pry(:mirror)
  expect screens.contains("Their question") and screens.contains("trouble saving the night")
  expect screens.contains("1. mirror (ann): fits") and screens.contains("5. largest (ann): fits")
  expect screens == pry(:largest)
}
