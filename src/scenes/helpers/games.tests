// Games that a scene can start from, with `with_game`.
import /src/conversation { Page }
import /src/helpers { OpenConversation, OpenVillage, board_of, mown }
import /src/operation { Operation }
import /src/puzzle

pub fn first_day(level: puzzle.Level, rule: [Operation]) -> OpenVillage {
  OpenVillage { conversation: OpenConversation { level, rule, experiments_left: rule.size + 2 } }
}

// The rule is mirror, the question is a2, and every page has the pattern of `mow c3 c6 e6`.
pub fn question_with_no_pins(day: Int) -> OpenVillage {
  page = Page { pattern: mown("c3 c4 c5 c6 d6 e6"), reply: mown("g3 g4 g5 g6 f6 e6") }
  album = List.filled(day - 1, page)
  conversation = OpenConversation { level: 1, rule: [:mirror], album, question: mown("a2") }
  OpenVillage { conversation }
}

// The rule is mirror, and each experiment so far is `mow c3 c6 e6`. Night 3 brings a question.
pub fn eve_of_night(night: Int) -> OpenVillage {
  var game = question_with_no_pins(day: night + 1)
  game.field = game.conversation.album.remove(0).pattern
  game.conversation.question = none
  game.conversation.experiments_left = 3 - night
  game
}

pub const two_shape_question = mown("b1 c1 d1 b7 c7 d7 c8")
pub const two_shape_answer = mown("f1 g1 h1 f7 g7 h7 g8")

// The rule is mirror, which is pinned as theory 1. The field is empty.
pub fn question_with_mirror_pinned(day: Int) -> OpenVillage {
  var game = OpenVillage { ..question_with_no_pins(day), board: board_of([:mirror]) }
  game.conversation.question = two_shape_question
  game
}

// It's day 4, and a9 and h1 are mown. Theory 1 is the rule, and night 1 ruled out theory 2.
pub fn wrong_answer_with_two_pins() -> OpenVillage {
  patterns = ["e1 e5", "c3 c4 c5 c6 d6 e6", "a1"].map(names => mown(names))
  album = patterns.map(pattern => Page { pattern, reply: Operation.mirror.apply(pattern) })
  question = two_shape_question
  conversation = OpenConversation { level: 1, rule: [:mirror], album, question }
  OpenVillage { conversation, field: mown("a9 h1"), board: board_of([:mirror, :turn]) }
}

// The game's rule is `step`, and it has one night and an open question.
pub fn question_under_rule(step: Operation) -> OpenVillage {
  album: List<Page> = [Page { pattern: mown("e1"), reply: step.apply(mown("e1")) }]
  question = mown("a1 a2 c7")
  OpenVillage { conversation: OpenConversation { level: 1, rule: [step], album, question } }
}
