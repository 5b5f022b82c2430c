import random
import ./helpers { all_theories, mown }
import ./operation { apply_all }

fn album_of(rule: [Operation], patterns: [Pattern]) -> List<Page> {
  patterns.map(pattern => Page { pattern, reply: apply_all(rule, pattern) })
}

fn fitting(level: Level, album: [Page]) -> List<Text> {
  all_that_fit(level, album).map(theory => theory.map(step => step.name).join(" ")).sorted()
}

expect fitting(1, album_of([:mirror], [mown("e5")])) == ["largest", "mirror", "turn"]

expect fitting(2, album_of([:mirror, :grow], [mown("c3 c4 c5 c6 d6 e6")]))
  == ["grow mirror", "mirror grow"]

test "a theory may repeat a step, and needn't use what its level adds" {
  expect fitting(3, album_of([:turn, :turn], [mown("b1 c1 c4")])) == ["turn turn"]
}

test "a missed question counts, by the visitors' reply and not the village's attempt" {
  missed = Page { pattern: mown("b1"), reply: mown("h1"), attempt: mown("i2") }
  expect fitting(1, album_of([:mirror], [mown("e5")]) + [missed]) == ["mirror"]
}

// Compares the search with trying every theory on every page.
fn expect_plain_result(level: Level, album: [Page]) {
  expected = all_theories(level).filter(theory => {
    album.all(page => apply_all(theory, page.pattern) == page.reply)
  })

  found = all_that_fit(level, album)
  expect found.size == expected.size and Set.of(found) == Set.of(expected)
}

// Small patterns rule out little, so many theories fit and many share a group.
fn sparse_album(level: Level, nights: Size, seed: Int) -> List<Page> {
  var rng = random.new(seed)
  rule = puzzle.invent_rule(level, edit rng)
  patterns = List.filled_by(nights, _ => {
    size = rng.between(1, 3)
    Pattern.of(puzzle.doodle(edit rng).squares().first_items(size))
  })

  album_of(rule, patterns)
}

test "the search finds just the theories that fit" (seed: u16) {
  for level in 1..=5 {
    expect_plain_result(level, sparse_album(level, seed % 5, seed))
  }
}

test "the search finds just the theories that fit, at the top levels too" {
  set_time_limit(120s)
  level = each(6, 7)
  nights = each(1, 4)
  expect_plain_result(level, sparse_album(level, nights, seed: nights))
}
