import ./helpers { mown }

fn turns(operation: Operation, before: Str, into: Str) -> Bool {
  operation.apply(mown(before)) == mown(into)
}

expect turns(:mirror, "a1 b2 e9", into: "i1 h2 e9")
expect turns(:turn, "a1 b1 e5 a9", into: "i1 i2 e5 a1")
expect turns(:slide, "a1 i4", into: "b1 a4")
expect turns(:outline, "a1 b1", into: "c1 a2 b2 c2")
expect turns(:outline, "e5", into: "d4 e4 f4 d5 f5 d6 e6 f6")
expect turns(:largest, "a1 b2 e5 h8 h9", into: "a1 b2 h8 h9")
expect turns(:grow, "a1 e5", into: "a1 b1 a2 e5 e4 e6 d5 f5")
expect turns(:twin, "a1 c5 d7", into: "a1 a9 c5 d7 d3")
expect turns(:fall, "a1 a5 c9 d2", into: "a8 a9 c9 d9")
expect turns(:box, "a1 b2 b3 g7", into: "a1 b1 a2 b2 a3 b3 g7")
expect turns(:smallest, "a1 b2 e5 h8", into: "e5 h8")
expect turns(:bridge, "a1 c1 e1 c3", into: "a1 b1 c1 d1 e1 c3")
expect turns(:prune, "a1 b2 c2 e5 h8 h9", into: "b2 e5")

expect apply_all([:mirror, :slide], mown("b1")) == mown("i1")
expect apply_all([:slide, :mirror], mown("b1")) == mown("g1")

test "no rule makes something out of nothing" (rule: List<Operation>) {
  expect apply_all(rule, Pattern {}).is_empty()
}

test "moving a pattern loses none of it" (before: Pattern) {
  expect apply_all([:mirror, :mirror], before) == before
  expect apply_all([Operation.turn; 4], before) == before
  expect apply_all([Operation.slide; side], before) == before
  expect Operation.fall.apply(before).size() == before.size()
}
