// What a new player finds in a new village.
import server/scenarios
import /src/helpers { mown }
import /src/main { with_game, with_server }
import /src/puzzle
import ./helpers/games { first_day }
import ./helpers/players { join, send }
import ./helpers/screens { read_pictures, read_titles }

with scenarios

test "the README's first night runs as shown, and only its reply and verdict depend on the rule" {
  page = """
    Night 1
       We mowed                 They replied
       a b c d e f g h i        a b c d e f g h i
    1  . . . . . . . . .     1  . . . . . . . . .
    2  . . . . . . . . .     2  . . . . . . . . .
    3  . . # . . . . . .     3  . . . . . . # . .
    4  . . # . . . . . .     4  . . . . . . # . .
    5  . . # . . . . . .     5  . . . . . . # . .
    6  . . # # # . . . .     6  . . . . # # # . .
    7  . . . . . . . . .     7  . . . . . . . . .
    8  . . . . . . . . .     8  . . . . . . . . .
    9  . . . . . . . . .     9  . . . . . . . . .
    """
  step = each(puzzle.vocabulary(1))
  with_game(first_day(1, [step]), () => {
    dawn = send("ann", "ann\nmow c3 c6 e6\nsleep").cut_text("Night falls").1 else panic("no night")
    expect read_pictures(dawn)[0] == read_pictures(page)[0]
    verdict = send("ann", "try mirror")
    if step is :mirror {
      expect dawn.contains(page)
      expect verdict == "That fits every night so far, though other theories might too.\n"
    } else {
      expect verdict.starts_with("That fits 0 of 1 night. It goes wrong on night 1:\n")
    }
  })
}

test "a new village has no history, and nothing to try any steps against" {
  with_server(() => {
    join(["ann"])
    expect send("ann", "history") == "This is the village's first conversation.\n"
    for line in ["try mirror", "try box box box"] {
      expect send("ann", line) == "There's nothing in the album to test that against yet.\n"
    }
  })
}

test "ops shows an operation that the level doesn't have" {
  with_server(() => {
    join(["ann"])
    screen = send("ann", "ops prune")
    expect screen.starts_with("prune removes each square that touches exactly one other.\n")
    expect read_titles(screen) == ["Before After"]
    expect read_pictures(screen) == [mown("b2 g2 b3 b4 c4 d4 g7 f8"), mown("g2 b3 b4 c4")]
  })
}

test "a question mark gives just what help does" {
  with_server(() => {
    join(["ann"])
    help = send("ann", "help")
    expect help.starts_with("look ") and send("ann", "?") == help
  })
}
