// Finds all the theories that fit an album. It's never given the rule, so it knows only what the
// players do.
import ./conversation { Page }
import ./operation { Operation }
import ./pattern { Pattern }
import ./puzzle { Level }

pub type Theory = List<Operation>

// The first few steps of theories, grouped by what they make of the album's patterns. The top level
// has 248,832 theories, which are too many to try one by one on every page. But most beginnings
// draw what another does, and the next step is worked out once for each group.
type Groups = Map<List<Pattern>, List<Theory>>

pub fn all_that_fit(level: Level, album: [Page]) -> List<Theory> {
  operations = puzzle.vocabulary(level)
  var groups = Groups()
  groups[album.map(page => page.pattern)] = [[]]
  for _ in 1..puzzle.difficulty(level).steps { groups = add_step(groups, operations) }

  // The last step needs no groups, so it can stop at the first page that it gets wrong.
  var theories = List<Theory>()
  for drawings, beginnings in groups {
    for step in operations {
      if gives_replies(step, drawings, album) {
        theories.append(beginnings.map(beginning => beginning + [step]))
      }
    }
  }

  theories
}

fn add_step(groups: Groups, operations: [Operation]) -> Groups {
  var longer = Groups()
  for drawings, beginnings in groups {
    for step in operations {
      edit group = longer.get_or_insert(drawings.map(drawing => step.apply(drawing)), [])
      group.append(beginnings.map(beginning => beginning + [step]))
    }
  }

  longer
}

fn gives_replies(step: Operation, drawings: [Pattern], album: [Page]) -> Bool {
  require drawings.size == album.size

  for night, page in album {
    if step.apply(drawings[night]) != page.reply { return false }
  }

  true
}
