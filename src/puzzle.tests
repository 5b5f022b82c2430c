import ./helpers { mown }

fn samples() -> List<Pattern> {
  var rng = random.new(1)
  List.filled_by(sample_count, _ => doodle(edit rng))
}

expect vocabulary(top_level) == Operation.all

test "a good question needs every step, and has an answer that's worth mowing" {
  expect is_good_question([:largest, :mirror], mown("a1 a2 c7"))
  expect not is_good_question([:largest, :mirror], mown("a1 a2"))
  expect not is_good_question([:mirror], mown("e1 e2"))
  expect not is_good_question([:prune], mown("a1 a2"))
  expect not is_good_question([:bridge, :grow], mown("a2 i2 a6 i6"))
}

test "a rule that a shorter one imitates is found out" {
  expect has_shortcut([:mirror, :mirror], Operation.all, samples())
  expect has_shortcut([:turn, :mirror, :turn], Operation.all, samples())
  expect not has_shortcut([:turn, :turn], Operation.all, samples())
}

expect has_varied_answers([:mirror], samples())
expect not has_varied_answers([Operation.grow; 5], samples())

test "each level gets rules of its own length and vocabulary, and not always the same one" {
  level = each(1..=top_level)
  var rng = random.new(level)
  rules = List.filled_by(5, _ => invent_rule(level, edit rng))
  for rule in rules {
    expect rule.size == difficulty(level).steps
    expect rule.all(step => vocabulary(level).has(step))
  }

  expect rules.any(rule => rule != rules[0])
}

test "each of the first level's operations turns up as its rule" {
  var rng = random.new(1)
  rules = List.filled_by(60, _ => invent_rule(1, edit rng))
  expect vocabulary(1).all(step => rules.has([step]))
}
