import random
import ./helpers { mown }

fn turns(operation: Operation, before: Str, into: Str) -> Bool {
  operation.apply(mown(before)) == mown(into)
}

expect turns(:mirror, "a1 b2 e9", into: "i1 h2 e9")
expect turns(:turn, "a1 b1 e5 a9", into: "i1 i2 e5 a1")
expect turns(:slide, "a1 i4", into: "b1 a4")
expect turns(:outline, "a1 b1", into: "c1 a2 b2 c2")
expect turns(:outline, "e5", into: "d4 e4 f4 d5 f5 d6 e6 f6")
expect turns(:largest, "a1 b2 e5 h8 h9", into: "a1 b2 h8 h9")
expect turns(:grow, "a1 e5", into: "a1 b1 a2 e5 e4 e6 d5 f5")
expect turns(:twin, "a1 c5 d7", into: "a1 a9 c5 d7 d3")
expect turns(:fall, "a1 a5 c9 d2", into: "a8 a9 c9 d9")
expect turns(:box, "a1 b2 b3 g7", into: "a1 b1 a2 b2 a3 b3 g7")
expect turns(:smallest, "a1 b2 e5 h8", into: "e5 h8")
expect turns(:bridge, "a1 c1 e1 c3", into: "a1 b1 c1 d1 e1 c3")
expect turns(:prune, "a1 b2 c2 e5 h8 h9", into: "b2 e5")

expect apply_all([:mirror, :slide], mown("b1")) == mown("i1")
expect apply_all([:slide, :mirror], mown("b1")) == mown("g1")

test "no rule makes something out of nothing" (rule: Steps) {
  expect apply_all(rule, Pattern {}).is_empty()
}

test "moving a pattern loses none of it" (before: Pattern) {
  expect apply_all([:mirror, :mirror], before) == before
  expect apply_all([Operation.turn; 4], before) == before
  expect apply_all([Operation.slide; side], before) == before
  expect Operation.fall.apply(before).size() == before.size()
}

// ## A plain version, written from each operation's meaning
// Every claim about a reply takes `apply` on trust.

type Spot = (Int, Int)

fn spots_where(is_kept: fn(Int, Int) -> Bool) -> List<Spot> {
  List.filled_by(81, at => (at % 9, at / 9)).filter(((x, y)) => is_kept(x, y))
}

fn touching(spots: [Spot], x: Int, y: Int) -> Int {
  spots.count(((a, b)) => max((a - x).abs(), (b - y).abs()) == 1)
}

fn shape_around(spots: [Spot], start: Spot) -> List<Spot> {
  var shape: List<Spot> = [start]
  loop {
    more = spots.filter(spot => not shape.has(spot) and touching(shape, spot.0, spot.1) > 0)
    if more.is_empty() { return shape }
    shape.append(more)
  }
}

fn plain_apply(operation: Operation, spots: [Spot]) -> List<Spot> {
  match operation {
    :mirror => spots.map(((x, y)) => (8 - x, y))
    :turn => spots.map(((x, y)) => (8 - y, x))
    :slide => spots.map(((x, y)) => (if x == 8 { 0 } else { x + 1 }, y))
    :outline => spots_where((x, y) => not spots.has((x, y)) and touching(spots, x, y) > 0)
    :grow => spots_where((x, y) => spots.any(((a, b)) => (a - x).abs() + (b - y).abs() <= 1))
    :twin => spots.flat_map(((x, y)) => [(x, y), (x, 8 - y)])
    :fall => spots.map(((x, y)) => (x, 8 - spots.count(((a, b)) => a == x and b > y)))
    :bridge => spots_where((x, y) => {
      spots.any(((a, b)) => b == y and a <= x) and spots.any(((a, b)) => b == y and a >= x)
    })
    :prune => spots.filter(((x, y)) => touching(spots, x, y) != 1)
    :largest | :smallest => {
      sizes = spots.map(spot => shape_around(spots, spot).size)
      wanted = if operation is :largest { sizes.max() } else { sizes.min() }
      spots.filter(spot => shape_around(spots, spot).size == wanted)
    }
    :box => spots.flat_map(spot => {
      shape = shape_around(spots, spot)
      spots_where((x, y) => {
        shape.any(it => it.0 <= x)
          and shape.any(it => it.0 >= x)
          and shape.any(it => it.1 <= y)
          and shape.any(it => it.1 >= y)
      })
    })
  }
}

test "each operation draws what its plain version does" (seed: u64) {
  // Generated lists seldom fill much of the field, so this goes from nearly bare to crowded.
  var rng = random.new(Int.wrap(seed))
  for percent in [3, 10, 25, 45] {
    spots = spots_where((_, _) => rng.below(100) < percent)
    before = Pattern.drawn_by((x, y) => spots.has((x, y)))
    for operation in Operation.all {
      expected = plain_apply(operation, spots)
      expect operation.apply(before) == Pattern.drawn_by((x, y) => expected.has((x, y)))
    }
  }
}
