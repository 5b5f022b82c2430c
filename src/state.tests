// The proof shows that no change breaks the rule in `State.rules`. These show that it's strict.
import ./conversation { Ending, Page }
import ./helpers { OpenConversation, OpenVillage, board_of, mown }

fn allows(before: OpenVillage?, after: OpenVillage?) -> Bool {
  var tx = saved_state.fake_tx("", Moment.epoch())
  saved_state.run_rules(
    State { village: before?.close() },
    State { village: after?.close() },
    edit tx,
  )
  tx.broken_rule is none
}

fn after_night(evening: OpenVillage) -> OpenVillage {
  var village = evening.close(), rng = random.new(1)
  _ = village.pass_night(edit rng)
  OpenVillage.of(village)
}

// Both `mirror` and `largest` give this reply.
const page = Page { pattern: mown("e1"), reply: mown("e1") }
const old_ending = Ending { level: 1, rule: [:turn], was_won: false }

fn evening(field: Str, question: Pattern? = none, nights: Size = 1) -> OpenVillage {
  album = List.filled(nights, page)
  conversation = OpenConversation {
    level: 1,
    rule: [:mirror],
    album,
    question,
    experiments_left: 2,
  }

  OpenVillage { conversation, field: mown(field), crop: 10, history: [old_ending] }
}

fn experiment() -> OpenVillage { evening("e2") }

fn miss() -> OpenVillage { evening("e2", question: mown("a1")) }

fn win() -> OpenVillage { evening("i1", question: mown("a1")) }

fn last_night() -> OpenVillage { evening("e2", nights: 29) }

test "a village is founded once, at the first level, and is never lost" {
  first = OpenVillage { conversation: OpenConversation { level: 1, rule: [:mirror] } }
  harder = OpenConversation { level: 2, rule: [:mirror, :turn] }
  expect allows(none, first)
  expect not allows(none, OpenVillage { conversation: harder })
  expect not allows(none, OpenVillage { ..first, board: board_of([:mirror]) })
  expect not allows(none, OpenVillage { conversation: experiment().conversation })
  expect not allows(experiment(), first)
  expect not allows(first, none)
}

test "by day, the conversation, the crop and the history can't change" {
  before = miss()
  var after = OpenVillage { ..before, field: mown("a1 a2") }
  expect allows(before, after)

  match each(0..6) {
    0 => after.conversation.rule = [:largest]
    1 => after.conversation.album.clear()
    2 => after.conversation.question = mown("b1")
    3 => after.conversation.level = 2
    4 => after.crop = 20
    else => after.history.clear()
  }

  expect not allows(before, after)
}

test "a night answers the field that was saved, and no other" {
  before = each(experiment(), miss(), win())
  expect allows(before, after_night(before))
  expect not allows(before, after_night(OpenVillage { ..before, field: mown("c3") }))
}

test "a wrong answer can't be taken for the right one" {
  expect not allows(miss(), after_night(win()))
}

test "a night that doesn't end the conversation keeps its rule, its level and its album" {
  before = experiment()
  var after = after_night(before)
  match each(0..7) {
    0 => after.conversation.rule = [:largest]
    1 => after.conversation.level = 2
    2 => _ = after.conversation.album.remove(0)
    3 => after.conversation.album[0] = after.conversation.album[1]
    4 => after.field = before.field
    5 => after.crop += 1
    else => after.history.clear()
  }

  expect not allows(before, after)
}

test "a conversation can't end before its thirtieth night without a win" {
  expect not allows(evening("e2", nights: 28), after_night(last_night()))
  expect not allows(evening("", nights: 29), after_night(last_night()))
}

test "an ending is recorded truly, and is followed by a new conversation at the right level" {
  before = each(win(), last_night())
  var after = after_night(before)
  expect allows(before, after)

  match each(0..7) {
    0 => after.history[1].rule = [:largest]
    1 => after.history[1].was_won = not after.history[1].was_won
    2 => _ = after.history.remove(0)
    3 => after.conversation = OpenConversation { level: 3, rule: [:mirror, :turn] }
    4 => after.conversation.rule.push(:grow)
    5 => after.conversation.question = mown("a1")
    else => after.crop = 19
  }

  expect not allows(before, after)
}

fn with_pins(game: OpenVillage) -> OpenVillage {
  OpenVillage { ..game, board: board_of([:mirror, :turn]) }
}

test "the board can change by day, but not along with the field, or to use a number again" {
  before = with_pins(miss())
  var after = copy before
  _ = after.board.unpin(2)
  expect allows(before, after) and not allows(after, before)
  _ = after.board.pin([:grow], "bo", 1, [])
  expect allows(before, after)

  match each(0..3) {
    0 => after.field = mown("a1")
    1 => after.board = board_of([:mirror])
    else => after.board = board_of([:mirror, :grow])
  }

  expect not allows(before, after)
}

test "a night keeps the board, unless it ends the conversation" {
  before = with_pins(each(experiment(), miss()))
  var after = after_night(before)
  expect allows(before, after)
  _ = after.board.unpin(2)
  expect not allows(before, after)
}

test "a new conversation's board is empty, and counts from 1" {
  before = with_pins(each(win(), last_night()))
  var after = after_night(before)
  expect allows(before, after)
  after.board = board_of([:mirror])
  _ = after.board.unpin(1)
  expect not allows(before, after)
}

// This takes no notice of whether the visitors will wait.
fn with_question_put_off(take game: OpenVillage) -> OpenVillage {
  game.conversation.put_off = game.conversation.question.take()
  game.conversation.experiments_left = 1
  game
}

fn asked_again(take game: OpenVillage) -> OpenVillage {
  game.conversation.put_off = game.conversation.question
  game
}

test "putting a question off changes nothing else" {
  before = with_pins(miss())
  var after = with_question_put_off(before)
  expect allows(before, after) and not allows(after, before)

  match each(0..8) {
    0 => after.conversation.rule = [:largest]
    1 => after.conversation.album.push(page)
    2 => after.conversation.put_off = mown("b1")
    3 => after.conversation.experiments_left = 2
    4 => after.field = mown("")
    5 => after.crop = 20
    6 => after.history.clear()
    else => _ = after.board.unpin(2)
  }

  expect not allows(before, after)
}

test "nothing is put off without a question, twice running or on day 30" {
  before = each(experiment(), asked_again(miss()), evening("e2", mown("a1"), nights: 29))
  expect not allows(before, with_question_put_off(before))
}

test "a question that was put off is remembered until an answer is judged, and no longer" {
  before = each(with_question_put_off(miss()), asked_again(miss()), asked_again(win()))
  var after = after_night(before)
  expect allows(before, after)
  after.conversation.put_off = before.conversation.question
  expect not allows(before, after)
}
