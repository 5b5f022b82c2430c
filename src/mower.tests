import ./helpers { mown, square }
import ./protocol { parse_route }

// Drives from e5 over an unmown field.
fn drive(route: Str) -> Trip? { follow(parse_route(route), pattern.center, Pattern {}) }

fn trip(names: Str, end: Str) -> Trip { Trip { field: mown(names), end: square(end) } }

expect drive("mow") == trip("e5", end: "e5")
expect drive("mow c3") == trip("c3", end: "c3")
expect drive("mow c3 c5 d5") == trip("c3 c4 c5 d5", end: "d5")
expect drive("mow a1 d2") == trip("a1 b2 c2 d2", end: "d2")
expect drive("mow east 2 n") == trip("e5 f5 g5 g4", end: "g4")
expect drive("mow a1 se 2 mow i9") == trip("a1 b2 c3 i9", end: "i9")
expect drive("mow n e s 2 w 2 nw ne sw") == trip("e5 e4 f4 f5 f6 e6 d6 c5 d4", end: "c5")
expect drive("drive w 4") == trip("", end: "a5")
expect drive("mow a1 d1 rake b1 c1 drive a1 d1") == trip("a1 d1", end: "d1")
expect drive("mow north 5 south") is none

expect drive("mow j1") fails :bad_leg("j1")
expect drive("mow c3 2") fails :bad_leg("2")
expect drive("mow east {each(-1, 0, 9, Int.max_value())}") fails :bad_distance

test "raking a route undoes mowing it" (start: Square, legs: List<Leg>) {
  mowing = follow([Stroke { work: :mow, legs }], start, Pattern {}) else return
  raking = follow([Stroke { work: :rake, legs }], start, mowing.field)
  expect raking == Trip { field: Pattern {}, end: mowing.end }
}

test "between any two squares, a mower goes diagonally and then straight, and works only there" {
  work = each(Work.all)
  stripes = Pattern.drawn_by((column, _) => column % 2 == 0)
  squares = Pattern.drawn_by((_, _) => true).squares()
  for from in squares {
    for to in squares {
      (across, down) = (to.column - from.column, to.row - from.row)
      var field = copy stripes
      for step in 0..=max(across.abs(), down.abs()) {
        column = from.column + across.clamp(-step, step)
        row = from.row + down.clamp(-step, step)
        if work is not :drive { field.set(Square { column, row }, work is :mow) }
      }

      route = [Stroke { work, start: from, legs: [:steer_to(to)] }]
      expect follow(route, pattern.center, stripes) == Trip { field, end: to }
    }
  }
}
