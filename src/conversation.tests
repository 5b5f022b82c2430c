import ./helpers { all_theories, mown }

fn Conversation.answer(self) -> Pattern {
  apply_all(@rule, @question else panic("there's no question"))
}

fn Conversation.experiment_until_asked(edit self, edit rng: Rng) {
  for _ in 0..@experiments_left {
    expect @question is none
    _ = @pass_night(puzzle.doodle(edit rng), edit rng)
  }

  expect @question is not none
}

test "the visitors reply to an experiment, and stay away from an empty field" {
  var rng = random.new(1)
  var conversation = Conversation { level: 2, rule: [:largest, :mirror], experiments_left: 4 }
  expect conversation.pass_night(Pattern {}, edit rng) is none

  page = Page { pattern: mown("a1 a2 e7"), reply: mown("i1 i2") }
  for night in 1..=2 {
    expect conversation.pass_night(page.pattern, edit rng) == Visit { night, page, ending: none }
  }

  expect conversation.album == [page, page]
}

test "right answers climb to the top level, and stay there" {
  var rng = random.new(2)
  var conversation = Conversation(1, edit rng)
  for next_level in [2, 3, 4, 5, 6, 7, 7] {
    conversation.experiment_until_asked(edit rng)
    ending = Ending { level: conversation.level, rule: conversation.rule, was_won: true }
    expect conversation.pass_night(conversation.answer(), edit rng)?.ending == ending
    expect conversation.level == next_level and conversation.album.is_empty()
  }
}

test "a win isn't followed by the rule that it revealed" {
  rule: Steps = [:slide, :grow]
  var rng = random.new(5)
  var conversation = Conversation { level: 2, rule, question: mown("c3"), experiments_left: 0 }
  _ = conversation.pass_night(conversation.answer(), edit rng)
  expect conversation.level == 3 and conversation.rule != rule
}

test "visitors who change the subject don't keep their rule" {
  var rng = random.new(2)
  album = List.filled(max_nights - 1, Page { pattern: mown("a1"), reply: mown("i1") })
  var conversation = Conversation { level: 1, rule: [:mirror], album, experiments_left: 1 }
  _ = conversation.pass_night(mown("a1"), edit rng)
  expect conversation.album.is_empty() and conversation.rule != [:mirror]
}

test "every new rule at level 3 or 5 has a new operation, after a win or after thirty nights" {
  (level, added) =
    each((3, [Operation.twin, :fall, :box]), (5, [Operation.smallest, :bridge, :prune]))
  was_won = each(true, false)
  var rng = random.new(level)
  for _ in 0..200 {
    var conversation = Conversation(if was_won { level - 1 } else { level }, edit rng)
    page = conversation.page_for(mown("c3"))
    if was_won {
      conversation.question = page.pattern
      _ = conversation.pass_night(page.reply, edit rng)
    } else {
      conversation.album = List.filled(max_nights - 1, page)
      _ = conversation.pass_night(page.pattern, edit rng)
    }

    expect conversation.level == level and conversation.album.is_empty()
    expect conversation.rule.any(step => added.has(step))
  }
}

test "an answer that's one square out is corrected, and another question follows" (
  seed: u8,
  slip: pattern.Square,
) {
  var rng = random.new(seed)
  var conversation = Conversation(2, edit rng)
  conversation.experiment_until_asked(edit rng)
  answer = conversation.answer()
  var attempt = copy answer
  attempt.set(slip, not answer.has(slip))

  _ = conversation.pass_night(attempt, edit rng)
  expect conversation.level == 2 and conversation.experiments_left == 2
  expect conversation.album.last() is some(page)
    and page.reply == answer
    and page.attempt == attempt

  conversation.experiment_until_asked(edit rng)
  expect conversation.answer() != answer
}

test "a question is passed over if its answer is anywhere on a page" {
  var rng = random.new(3)
  candidates = List.filled_by(max_question_tries, _ => puzzle.doodle(edit rng))
  clue = Page { pattern: mown("b1"), reply: mown("i2") }
  first_choice = choose_question(1, [:turn], [clue], candidates) else panic("there's no question")
  answer = Operation.turn.apply(first_choice)
  other = mown("e5")
  page = each(
    Page { pattern: answer, reply: other },
    Page { pattern: other, reply: answer },
    Page { pattern: other, reply: other, attempt: answer },
  )

  expect choose_question(1, [:turn], [clue, page], candidates) is some(asked)
    and asked != first_choice
}

test "a settled question is preferred on any day, and another will do only on day 30" {
  // Mirror and turn both fit this album, and agree on a diagonal.
  album = List.filled(each(3, 28, 29), Page { pattern: mown("a1"), reply: mown("i1") })
  (shown, unsettled, settled) = (mown("a1"), mown("b1"), mown("b2"))
  expect choose_question(1, [:mirror], album, [shown, unsettled, settled]) == settled
  expect choose_question(1, [:mirror], album, [shown, mown("e1"), unsettled])
    == if album.size == 29 { some(unsettled) } else { none }
  expect choose_question(1, [:mirror], album, [shown, mown("e1")]) is none
}

test "before day 30, every theory that fits the album wins a new question" (seed: u16) {
  var rng = random.new(seed)
  var conversation = Conversation(seed % 5 + 1, edit rng)
  var theories = all_theories(conversation.level)
  for _ in 1..=28 {
    // Experiments of a square or two leave many theories standing, and an empty answer is a miss.
    size = if conversation.question is none { rng.between(1, 2) } else { 0 }
    field = Pattern.of(puzzle.doodle(edit rng).squares().first_items(size))
    visit = conversation.pass_night(field, edit rng) else panic("nobody came")
    theories.retain(steps => apply_all(steps, visit.page.pattern) == visit.page.reply)
    if conversation.question is some(asked) {
      expect theories.all(steps => apply_all(steps, asked) == conversation.answer())
    }
  }
}

test "the visitors never run out of questions, and at last begin again at the same level" {
  set_time_limit(120s)
  level = each(1..=top_level)
  var rng = random.new(each(0..8))
  var conversation = Conversation(level, edit rng)
  rule = conversation.rule
  for night in 1..=max_nights {
    expect (conversation.question is not none)
      == (conversation.experiments_left == 0 or night == 30)
    field = if conversation.question is none { puzzle.doodle(edit rng) } else { Pattern {} }
    visit = conversation.pass_night(field, edit rng) else panic("nobody came")
    expect visit.ending
      == if night == max_nights { Ending { level, rule, was_won: false } } else { none }
  }

  expect conversation.level == level and conversation.album.is_empty()
}

// The rule is mirror, every night's pattern was `experiment`, and the question b1 has been put off.
fn put_off_on_day(day: Int, experiment: Str) -> Conversation {
  page = Page { pattern: mown(experiment), reply: Operation.mirror.apply(mown(experiment)) }
  album = List.filled(day - 1, page)
  var conversation = Conversation {
    level: 1,
    rule: [:mirror],
    album,
    question: mown("b1"),
    experiments_left: 0,
  }

  conversation.put_question_off()
  conversation
}

test "a question that was put off isn't asked again once its answer is in the album" {
  day = each(4, 29)
  var conversation = put_off_on_day(day, "c1"), rng = random.new(1)
  _ = conversation.pass_night(mown(each("b1", "h1")), edit rng)
  expect conversation.question is some(asked) and asked != mown("b1")
  if day == 4 { expect conversation.put_question_off() fails :twice_running }
}

test "an older save's question that was put off stays the first choice until it's settled" {
  var conversation = put_off_on_day(4, "e5"), rng = random.new(1)
  _ = conversation.pass_night(mown("e5"), edit rng)
  expect conversation.question is none
  _ = conversation.pass_night(mown("c1"), edit rng)
  expect conversation.question == mown("b1")
  expect conversation.put_question_off() fails :twice_running
}

test "on day 30, a question that was put off is the first choice when none is settled" {
  var conversation = put_off_on_day(29, "e5"), rng = random.new(1)
  _ = conversation.pass_night(mown("e5"), edit rng)
  expect conversation.question == mown("b1")
}

test "a question comes back after any experiment that doesn't show its answer" (seed: u16) {
  var rng = random.new(seed)
  var conversation = Conversation(seed % 4 + 1, edit rng)
  while conversation.question is none {
    _ = conversation.pass_night(puzzle.doodle(edit rng), edit rng)
  }

  (asked, answer) = (conversation.question, conversation.answer())

  conversation.put_question_off()
  field = puzzle.doodle(edit rng)
  visit = conversation.pass_night(field, edit rng) else panic("nobody came")
  expect visit.page.attempt is none
  expect (conversation.question == asked) == (field != answer and visit.page.reply != answer)
}
