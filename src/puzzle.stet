// How hard each level is, and how the visitors make up their rules and questions.
import random { Rng }
import ./operation { Operation, Steps, apply_all }
import ./pattern { Direction, Pattern, Square, side }

pub const top_level = 7

pub type Level = Int where 1 <= it <= top_level

// A rule has `steps` operations, each one of the first `vocabulary` in Operation's table.
pub data Difficulty { steps: u8, vocabulary: u8 }

pub table difficulty(level: Level) -> Difficulty {
  1 => Difficulty { steps: 1, vocabulary: 6 }
  2 => Difficulty { steps: 2, vocabulary: 6 }
  3 => Difficulty { steps: 2, vocabulary: 9 }
  4 => Difficulty { steps: 3, vocabulary: 9 }
  5 => Difficulty { steps: 3, vocabulary: 12 }
  6 => Difficulty { steps: 4, vocabulary: 12 }
  7 => Difficulty { steps: 5, vocabulary: 12 }
}

// A higher level has a longer rule or more operations to choose from, and is easier in neither way.
pub proof fn higher_levels_are_harder(low: Level, high: Level) {
  require low < high

  claim difficulty(low).steps <= difficulty(high).steps
  claim difficulty(low).vocabulary <= difficulty(high).vocabulary
  claim difficulty(low) != difficulty(high)
}

pub fn vocabulary(level: Level) -> List<Operation> {
  copy Operation.all[..difficulty(level).vocabulary]
}

pub fn suits_level(rule: [Operation], level: Level) -> Bool {
  rule.size == difficulty(level).steps and rule.all(step => vocabulary(level).has(step))
}

// The operations that this level adds to the one below it.
pub fn new_operations(level: Level) -> List<Operation> {
  if level == 1 { return [] }
  vocabulary(level).filter(step => not vocabulary(level - 1).has(step))
}

// A level that adds operations adds no steps, so its rule is only harder if it uses one of them.
pub fn uses_what_level_adds(rule: [Operation], level: Level) -> Bool {
  claim result == match level {
    3 => rule.has(:twin) or rule.has(:fall) or rule.has(:box)
    5 => rule.has(:smallest) or rule.has(:bridge) or rule.has(:prune)
    else => true
  }

  added = new_operations(level)
  added.is_empty() or rule.any(step => added.has(step))
}

// ## Questions

const max_answer_size = 30  // A larger answer is a chore to mow.

// Draws two or three small wandering strokes.
pub fn doodle(edit rng: Rng) -> Pattern {
  var drawing = Pattern {}
  for _ in 0..rng.between(2, 3) {
    var pen = Square { column: rng.below(side), row: rng.below(side) }
    for _ in 0..rng.between(1, 5) {
      drawing.set(pen, true)
      direction = Direction.all[rng.below(Direction.all.size)]
      if pen.neighbor(direction) is some(next) { pen = next }
    }
  }

  drawing
}

// A good question can't be answered by doing nothing, by copying it or by knowing all but one step
// of the rule.
pub fn is_good_question(rule: [Operation], question: Pattern) -> Bool {
  answer = apply_all(rule, question)
  if answer.is_empty() or answer.size() > max_answer_size or answer == question { return false }
  for skipped in 0..rule.size {
    if apply_all(rule[skipped + 1..], apply_all(rule[..skipped], question)) == answer {
      return false
    }
  }

  true
}

// ## Rules

const sample_count = 24

pub spec fn replies_differ(one: [Operation], other: [Operation]) -> Bool {
  any pattern: Pattern { apply_all(one, pattern) != apply_all(other, pattern) }
}

// `revealed` is the last conversation's rule, if there was one.
pub fn invent_rule(level: Level, edit rng: Rng, revealed: [Operation] = []) -> Steps {
  claim suits_level(result, level) and uses_what_level_adds(result, level)
  claim replies_differ(result, revealed)

  operations = vocabulary(level)
  loop {
    rule = List.filled_by(difficulty(level).steps, _ => operations[rng.below(operations.size)])
    samples = List.filled_by(sample_count, _ => doodle(edit rng))
    is_new = samples.any(sample => apply_all(rule, sample) != apply_all(revealed, sample))
    if is_new
        and uses_what_level_adds(rule, level)
        and has_varied_answers(rule, samples)
        and not has_shortcut(rule, operations, samples) {
      return rule
    }
  }
}

// A rule that erases or floods most patterns would soon leave the visitors with nothing to ask.
fn has_varied_answers(rule: [Operation], samples: [Pattern]) -> Bool {
  var answers = List<Pattern>()
  for sample in samples {
    if is_good_question(rule, sample) { answers.push_unique(apply_all(rule, sample)) }
  }

  answers.size * 3 >= samples.size
}

// Tells whether fewer operations give the same replies, which would make the rule easier than its
// level.
fn has_shortcut(rule: [Operation], operations: [Operation], samples: [Pattern]) -> Bool {
  require not samples.is_empty()

  first_reply = apply_all(rule, samples[0])

  // Each candidate keeps its reply to the first sample, so that most cost only one operation.
  var candidates: List<(Steps, Pattern)> = [([], samples[0])]
  while candidates.pop() is some((candidate, reply)) {
    if reply == first_reply
        and samples.all(sample => apply_all(candidate, sample) == apply_all(rule, sample)) {
      return true
    }

    if candidate.size + 1 < rule.size {
      for next in operations { candidates.push((candidate + [next], next.apply(reply))) }
    }
  }

  false
}
