// What a new player finds in a new village.
import server/scenarios
import /src/helpers { mown }
import /src/main { with_server }
import ./helpers/players { join, send }
import ./helpers/screens { read_pictures, read_titles }

with scenarios

test "a new village has no history, and nothing to try any steps against" {
  with_server(() => {
    join(["ann"])
    expect send("ann", "history") == "This is the village's first conversation.\n"
    for line in ["try mirror", "try box box box"] {
      expect send("ann", line) == "There's nothing in the album to test that against yet.\n"
    }
  })
}

test "ops shows an operation that the level doesn't have" {
  with_server(() => {
    join(["ann"])
    screen = send("ann", "ops prune")
    expect screen.starts_with("prune removes each square that touches exactly one other.\n")
    expect read_titles(screen) == ["Before After"]
    expect read_pictures(screen) == [mown("b2 g2 b3 b4 c4 d4 g7 f8"), mown("g2 b3 b4 c4")]
  })
}

test "a question mark gives just what help does" {
  with_server(() => {
    join(["ann"])
    help = send("ann", "help")
    expect help.starts_with("look ") and send("ann", "?") == help
  })
}
