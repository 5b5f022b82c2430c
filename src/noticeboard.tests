import ./helpers { all_theories, mown }

fn Board.numbers(self) -> List<Int> { @pins.map(pin => pin.number) }

// The rule is mirror, then grow.
fn page(squares: Str) -> Page {
  Page { pattern: mown(squares), reply: apply_all([:mirror, :grow], mown(squares)) }
}

// Its first two theories always give the rule's reply.
fn full_board() -> Board {
  var board = Board(), theories: List<Steps> = [[:mirror, :grow], [:grow, :mirror]]
  theories += all_theories(2).last_items(6)[1..] + [[:turn, :grow]]
  for steps in theories { _ = board.pin(steps, "ann", 2, []) }
  board
}

test "a theory is ruled out by the earliest page that it gets wrong" {
  pin = Pin { number: 1, steps: [:turn, :grow], author: "ann" }
  expect pin.fits([]) and pin.fits([page("e5")])
  expect ruled_out_on(pin.steps, [page("e5"), page("b1"), page("e5"), page("c1")]) == 2
}

test "a missed question tests a theory against the visitors' reply, and not against our attempt" {
  right = Pin { number: 1, steps: [:mirror, :grow], author: "ann" }
  wrong = Pin { number: 2, steps: [:turn, :grow], author: "bo" }
  missed = Page { ..page("b1"), attempt: apply_all(wrong.steps, mown("b1")) }
  expect right.fits([missed]) and ruled_out_on(wrong.steps, [missed]) == 1
}

test "a pin needs the level's steps and operations, but needn't fit or use a new operation" {
  var board = Board()
  steps: Steps = each([], [:mirror], [:mirror, :grow, :grow], [:mirror, :prune])
  expect board.pin(steps, "ann", 3, []) fails :unsuited_to(3)
  expect board == Board()
  expect board.pin([:turn, :turn], "ann", 3, [page("b1")]).added.number == 1
}

test "a number isn't used again, even after the board is cleared" {
  var board = full_board()
  for number in 1..=8 { expect board.unpin(number).number == number }
  expect board.unpin(each(8, 9, 0, Int.min_value())) fails :not_pinned(_)
  expect board.pin([:mirror, :grow], "bo", 2, []).added.number == 9
}

test "a full board drops its lowest theory that's ruled out, and never one that fits" {
  var board = full_board()
  expect board.pin([:turn, :turn], "bo", 2, []) fails :full
  expect board == full_board()

  expect board.pin([:turn, :turn], "bo", 2, [page("b1")]).displaced?.number == 3
  expect board.numbers() == [1, 2, 4, 5, 6, 7, 8, 9]

  _ = board.unpin(1)
  expect board.pin([:slide, :slide], "bo", 2, [page("b1")]).displaced is none
}

test "steps that are on a full board are refused before anything makes way" {
  var board = full_board()
  expect board.pin([:grow, :turn], "bo", 2, [page("b1")]) fails :already_pinned(3)
  expect board == full_board()
}
