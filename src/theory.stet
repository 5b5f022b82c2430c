// Tests steps against an album, and finds all the theories that fit one. It's never given the rule,
// so it knows only what the players do.
part theory_proof

import ./conversation { Page }
import ./operation { Operation, Steps, applied, apply_all }
import ./pattern { Pattern }
import ./puzzle { Level }

pub spec fn fits(theory: [Operation], level: Level, album: [Page]) -> Bool {
  is_made_of(theory, puzzle.difficulty(level).steps, puzzle.vocabulary(level))
    and every page in album { applied(theory, page.pattern) == page.reply }
}

spec fn is_made_of(theory: [Operation], steps: Int, operations: [Operation]) -> Bool {
  theory.size == steps and every step in theory { operations.has(step) }
}

pub fn fits_page(steps: Steps, page: Page) -> Bool { apply_all(steps, page.pattern) == page.reply }

// Returns the earliest night that the steps get wrong, or none if they fit the album.
pub fn ruled_out_on(steps: Steps, album: [Page]) -> Int? {
  claim (result is none) == every page in album { apply_all(steps, page.pattern) == page.reply }
  claim if result is some(night) {
    1 <= night <= album.size
      and apply_all(steps, album[night - 1].pattern) != album[night - 1].reply
      and every page in album[..night - 1] { apply_all(steps, page.pattern) == page.reply }
  }

  index = try album.find_where(page => not fits_page(steps, page))
  index + 1
}

// ## The search

// The first few steps of theories, grouped by what they make of the album's patterns. The top level
// has 248,832 theories, which are too many to try one by one on every page. But most beginnings
// draw what another does, and the next step is worked out once for each group.
type Groups = Map<List<Pattern>, List<Steps>>

pub fn all_that_fit(level: Level, album: [Page]) -> List<Steps> {
  claim every theory in result { fits(theory, level, album) }
  claim every theory: Steps {
    if fits(theory, level, album) { result.has(theory) }
  }

  operations = puzzle.vocabulary(level)
  last = Int(puzzle.difficulty(level).steps) - 1
  var groups = Groups()
  groups[album.map(page => page.pattern)] = [[]]
  for done in 0..last {
    // Every beginning of `done` steps is in the group for what it draws, and nothing else is.
    invariant are_true(groups, done, operations, album)
      and are_complete(groups, done, operations, album)

    longer = add_step(groups, operations, proof_only(done), proof_only(album))
    proof stays_complete(groups, longer, done, operations, album)
    groups = longer
  }

  theories = add_last_step(groups, operations, proof_only(last), album)

  prove every theory: Steps {
    if fits(theory, level, album) { theories.has(theory) }
  } by {
    is_found(theory, groups, theories, last, operations, album)
  }

  theories
}

fn add_step(
  groups: Groups,
  operations: [Operation],
  done: ProofOnly<Int>,
  album: ProofOnly<List<Page>>,
) -> Groups {
  proved require are_true(groups, done, operations, album)

  claim are_true(result, done + 1, operations, album)
  claim every drawings, beginnings in groups {
    every step in operations { carries(result, drawings, beginnings, step) }
  }

  var longer = Groups()
  for drawings, beginnings in groups {
    invariant are_true(longer, done + 1, operations, album)
    invariant every key, group in groups {
      _rest.has(key) or every step in operations { carries(longer, key, group, step) }
    }

    spec before = longer
    for at, step in operations {
      invariant are_true(longer, done + 1, operations, album)
      invariant includes(longer, before)
      invariant every earlier in operations[..at] { carries(longer, drawings, beginnings, earlier) }

      proof next_group_is_true(drawings, beginnings, step, done, operations, album)
      edit group = longer.get_or_insert(drawings.map(drawing => step.apply(drawing)), [])
      group.append(beginnings.map(beginning => beginning + [step]))
    }
  }

  longer
}

// The last step needs no groups, so it can stop at the first page that it gets wrong.
fn add_last_step(
  groups: Groups,
  operations: [Operation],
  done: ProofOnly<Int>,
  album: [Page],
) -> List<Steps> {
  proved require are_true(groups, done, operations, album)

  claim is_true_group(replies(album), result, done + 1, operations, album)
  claim every drawings, beginnings in groups {
    every step in operations { lists(result, drawings, beginnings, step, album) }
  }

  var theories = List<Steps>()
  for drawings, beginnings in groups {
    for step in operations {
      invariant is_true_group(replies(album), theories, done + 1, operations, album)

      if gives_replies(step, drawings, album) {
        theories.append(beginnings.map(beginning => beginning + [step]))
      }
    }
  }

  theories
}

fn gives_replies(step: Operation, drawings: [Pattern], album: [Page]) -> Bool {
  require drawings.size == album.size

  claim result == (stepped(drawings, step) == replies(album))

  for night, page in album {
    if step.apply(drawings[night]) != page.reply { return false }
  }

  true
}
