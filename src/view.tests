import random
import ./helpers { OpenConversation, OpenVillage, board_of, mown, square }
import ./mower

const mirrored: List<Page> = [
  Page { pattern: mown("e5"), reply: mown("e5") },
  Page { pattern: mown("b1"), reply: mown("h1") },
]

fn mirrored_sight(question: Pattern?) -> Sight {
  conversation = OpenConversation { level: 1, rule: [:mirror], album: mirrored, question }
  OpenVillage { conversation }.close().sight()
}

test "a wrong theory is shown beside the first night that it doesn't fit" {
  start = """
    That fits 1 of 2 nights. It goes wrong on night 2:
       We mowed                 They replied             Your theory
       a b c d e f g h i        a b c d e f g h i        a b c d e f g h i
    1  . # . . . . . . .     1  . . . . . . . # .     1  . . . . . . . . .
    2  . . . . . . . . .     2  . . . . . . . . .     2  . . . . . . . . #
    """
  expect trial([:turn], mirrored_sight(none)).starts_with(start)
}

test "a theory that fits is applied to the question" {
  lines = trial([:mirror], mirrored_sight(mown("a1 c1"))).lines().map(line => copy line)
  expect lines[0].starts_with("That fits every night so far")
  expect lines[3] == "1  # . # . . . . . .     1  . . . . . . # . #"
}

// Experiments until there's a question, and counts the nights. Returns none if there never is one.
fn nights_until_question(take game: village.Village) -> Int? {
  var rng = random.new(1)
  for nights in 1..=max_nights {
    // At level 1, the reply to b1 fits just one theory, so any question is then settled.
    _ = game.drive(square("b1"), [mower.Stroke { work: :mow }])
    if game.pass_night(edit rng)?.ending is not none { return none }
    if game.conversation.question is not none { return nights }
  }

  panic("a conversation has to end")
}

test "on any day, what the screen says of the next question comes true" {
  album = List.filled(each(0..max_nights), mirrored[0])
  conversation = OpenConversation {
    level: 1,
    rule: [:mirror],
    album,
    experiments_left: each(0..=7),
  }

  game = OpenVillage { conversation }.close()
  said = status(game.sight())
  match nights_until_question(game) {
    some(nights) => expect said.contains("after {nights} more")
      or (nights == 1 and said.contains("no fair question yet"))
    none => expect said.contains("no time for another question")
  }
}

// The rule is mirror, and the question is b2.
table Experiment | squares: Str {
  question       | "b2"
  answer         | "h2"
  near_copy      | "b2 a1"
  useless        | "e5"
  telling        | "c1"
}

type Experiments = List<Experiment> where it.size <= 6

test "until it or another is asked, each dawn shows a question that was put off or says it isn't back" (
  experiments: Experiments,
) {
  // The first of these pages doesn't settle the question, as in an older save.
  album = List.filled(each(3, 27, 28), mirrored[each(0, 1)])
  conversation = OpenConversation { level: 1, rule: [:mirror], album, question: mown("b2") }
  var game = OpenVillage { conversation }.close(), rng = random.new(1), is_awaited = true
  game.put_question_off()
  for experiment in experiments {
    game = OpenVillage { ..OpenVillage.of(game), field: mown(experiment.squares) }.close()
    dusk = game.sight()
    visit = game.pass_night(edit rng)
    news = dawn(visit, dusk, game.sight())

    if news.contains("A new conversation begins.") { is_awaited = false }
    is_shown = news.contains(side_by_side(question_panels(mown("b2"))))
    expect news.contains("The question that we put off isn't back.")
      == (is_awaited and not is_shown)
    if news.contains("Their question") { is_awaited = false }
  }
}

// Only grow is ruled out. Mirror and turn agree on a1, and mirror and largest on e1.
fn pinned_sight(field: Str) -> Sight {
  conversation = OpenConversation { level: 1, rule: [:mirror], album: mirrored[..1] }
  board = board_of([:grow, :turn, :largest, :mirror])
  OpenVillage { conversation, field: mown(field), board }.close().sight()
}

test "tonight's groups leave out what's ruled out, and go by their first number" {
  expect forecast(pinned_sight("a1")) == "Tonight tells these apart: 2 4 | 3"
  expect forecast(pinned_sight("e1")) == "Tonight tells these apart: 2 | 3 4"
  expect forecast(pinned_sight("b1")) == "Tonight tells these apart: 2 | 3 | 4"
  expect forecast(pinned_sight("e5")) == "Tonight won't tell our theories apart."
}

test "nothing is said of tonight without an experiment and two theories that fit" {
  expect forecast(pinned_sight("")) is none
  expect forecast(Sight { ..pinned_sight("a1"), question: mown("b1") }) is none
  expect forecast(Sight { ..pinned_sight("a1"), album: mirrored }) is none
}
