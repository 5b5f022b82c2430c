// A whole game, played from the screen alone.
import random
import server/scenarios { close, power_loss, start }
import /src/helpers { all_theories }
import /src/main { with_server }
import /src/operation { apply_all }
import /src/pattern
import /src/puzzle
import ./helpers/players { join, pass_night, send }
import ./helpers/screens { read_pictures }

with scenarios

fn share_mowing(squares: [pattern.Square]) {
  for index, square in squares { _ = send(["ann", "bo"][index % 2], "mow {square}") }
}

fn win_conversation(level: puzzle.Level) {
  var theories = all_theories(level), rng = random.new(level)
  loop {
    var dawn = ""
    if read_pictures(send("bo", "look")) is [question, _] {
      album = read_pictures(send("bo", "album"))
      share_mowing(apply_all(theories[0], question).squares())
      dawn = pass_night(["ann", "bo"])
      [asked, expected, answered] = read_pictures(dawn) else panic("there was no verdict")
      expect asked == question and not album.has(expected)
      expect dawn.contains("You understood them!") == (answered == expected)
      if answered == expected { return }
      expect dawn.contains("Night 30\n")  // Until then, any theory that fits has to win.
    } else {
      share_mowing(puzzle.doodle(edit rng).squares().first_items(6))
      dawn = pass_night(["ann", "bo"])
    }

    pictures = read_pictures(dawn)
    theories.retain(theory => apply_all(theory, pictures[0]) == pictures[1])
    expect not theories.is_empty()
  }
}

test "two players can reason their way through every level, across restarts" {
  set_time_limit(120s)
  with_server(() => {
    for level in 1..=puzzle.top_level {
      join(["ann", "bo"])
      expect send("bo", "look").contains("Level {level}, day 1 of 30. Crop left: 20.")
      win_conversation(level)
      expect send("bo", "history").lines()[level - 1].starts_with("Level {level}, understood: ")

      for player in ["ann", "bo"] { close(player) }
      power_loss()
      start([])
    }
  })
}
