import ./helpers { mown }

const mirrored: List<Page> = [
  Page { pattern: mown("e5"), reply: mown("e5") },
  Page { pattern: mown("b1"), reply: mown("h1") },
]

test "a wrong theory is shown beside the first night that it doesn't fit" {
  start = """
    That fits 1 of 2 nights. It goes wrong on night 2:
       We mowed                 They replied             Your theory
       a b c d e f g h i        a b c d e f g h i        a b c d e f g h i
    1  . # . . . . . . .     1  . . . . . . . # .     1  . . . . . . . . .
    2  . . . . . . . . .     2  . . . . . . . . .     2  . . . . . . . . #
    """
  expect trial([:turn], mirrored, none).starts_with(start)
}

test "a theory that fits is applied to the question" {
  lines = trial([:mirror], mirrored, mown("a1 c1")).lines().map(line => copy line)
  expect lines[0].starts_with("That fits every night so far")
  expect lines[3] == "1  # . # . . . . . .     1  . . . . . . # . #"
}
