// Why the search finds just the theories that fit. After each step, the groups are true, which
// means that each beginning draws what its group says, and complete, which means that none is
// missing.
part of theory

spec fn replies(album: [Page]) -> [Pattern] { album.map(page => page.reply) }

spec fn stepped(drawings: [Pattern], step: Operation) -> [Pattern] {
  drawings.map(drawing => step.apply(drawing))
}

// What these steps make of each page's pattern.
spec fn drawn(theory: [Operation], album: [Page]) -> [Pattern] {
  claim result.size == album.size
  claim every night, page in album { result[night] == applied(theory, page.pattern) }

  last = theory.last() else return album.map(page => page.pattern)
  stepped(drawn(theory[..theory.size - 1], album), last)
}

spec fn is_true_group(
  drawings: [Pattern],
  beginnings: [Steps],
  steps: Int,
  operations: [Operation],
  album: [Page],
) -> Bool {
  drawings.size == album.size and every beginning in beginnings {
    is_made_of(beginning, steps, operations) and drawn(beginning, album) == drawings
  }
}

spec fn are_true(groups: Groups, steps: Int, operations: [Operation], album: [Page]) -> Bool {
  every drawings, beginnings in groups {
    is_true_group(drawings, beginnings, steps, operations, album)
  }
}

spec fn holds(groups: Groups, drawings: [Pattern], beginning: [Operation]) -> Bool {
  groups.get(drawings) is some(group) and group.has(beginning)
}

spec fn are_complete(groups: Groups, steps: Int, operations: [Operation], album: [Page]) -> Bool {
  every beginning: Steps {
    if is_made_of(beginning, steps, operations) {
      holds(groups, drawn(beginning, album), beginning)
    }
  }
}

spec fn includes(newer: Groups, older: Groups) -> Bool {
  every drawings, beginnings in older {
    every beginning in beginnings { holds(newer, drawings, beginning) }
  }
}

// Each of these beginnings, with `step` added, is in the right group of `longer`.
spec fn carries(longer: Groups, drawings: [Pattern], beginnings: [Steps], step: Operation) -> Bool {
  every beginning in beginnings { holds(longer, stepped(drawings, step), beginning + [step]) }
}

// If `step` turns these drawings into the replies, each beginning is listed with that as its end.
spec fn lists(
  theories: [Steps],
  drawings: [Pattern],
  beginnings: [Steps],
  step: Operation,
  album: [Page],
) -> Bool {
  stepped(drawings, step) != replies(album)
    or every beginning in beginnings { theories.has(beginning + [step]) }
}

proof fn next_group_is_true(
  drawings: [Pattern],
  beginnings: [Steps],
  step: Operation,
  steps: Int,
  operations: [Operation],
  album: [Page],
) {
  require is_true_group(drawings, beginnings, steps, operations, album), operations.has(step)

  claim is_true_group(
    stepped(drawings, step),
    beginnings.map(beginning => beginning + [step]),
    steps + 1,
    operations,
    album,
  )
}

proof fn stays_complete(
  groups: Groups,
  longer: Groups,
  steps: Int,
  operations: [Operation],
  album: [Page],
) {
  require steps >= 0, are_complete(groups, steps, operations, album)
  require every drawings, beginnings in groups {
    every step in operations { carries(longer, drawings, beginnings, step) }
  }

  claim are_complete(longer, steps + 1, operations, album)
}

proof fn is_found(
  theory: Steps,
  groups: Groups,
  theories: [Steps],
  steps: Int,
  operations: [Operation],
  album: [Page],
) {
  require 0 <= steps < 255, are_complete(groups, steps, operations, album)
  require is_made_of(theory, steps + 1, operations), drawn(theory, album) == replies(album)
  require every drawings, beginnings in groups {
    every step in operations { lists(theories, drawings, beginnings, step, album) }
  }

  claim theories.has(theory)
}
