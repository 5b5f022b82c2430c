// Trying, pinning and tracing theories, and answering with one.
import tasks
import server/scenarios { set_disk_fault, wait }
import /src/conversation { Page }
import /src/helpers { OpenConversation, OpenVillage, board_of, mown }
import /src/main { with_game, with_server }
import /src/operation { Operation }
import /src/pattern
import ./helpers/games {
  first_day, question_with_no_pins, two_shape_answer, wrong_answer_with_two_pins,
}
import ./helpers/players { ask, crash_and_rejoin, join, pass_night, receive, send, todays_field }
import ./helpers/screens { figures, read_pictures, read_titles }

with scenarios

// ## Trying a theory

test "of the first level's operations, a good experiment leaves just one that fits" {
  with_server(() => {
    join(["ann"])
    names = send("ann", "ops").lines()[..6].map(line => copy line.cut(' ').0)
    expect names == ["mirror", "turn", "slide", "outline", "largest", "grow"]
    _ = send("ann", "mow b2 b4 mow g7\nsleep")
    expect names.count(name => send("ann", "try {name}").contains("fits every night")) == 1
  })
}

test "try draws no answer for steps that fit the album but not the level" {
  unsuited = """
    That fits every night so far, but it can't be their rule.
    At level 1, their rule has 1 step, out of:
      mirror turn slide outline largest grow

    """
  patterns = ["c3 c4 c5 c6 d6 e6", "c3", "c3"].map(names => mown(names))
  (day, question) = each((4, some(mown("a3 a4 b5 b7 f8 g8 g9"))), (2, none))
  album = patterns[..day - 1].map(pattern => Page { pattern, reply: pattern })
  conversation = OpenConversation { level: 1, rule: [:largest], album, question }
  with_game(OpenVillage { conversation }, () => {
    join(["ann"])
    expect send("ann", "try mirror mirror") == unsuited
    expect send("ann", "try smallest") == unsuited

    fitting = send("ann", "try largest")
    expect fitting.starts_with("That fits every night so far, though other theories might too.\n")
    expect read_pictures(fitting).last() == question.map(_ => mown("a3 a4 b5 f8 g8 g9"))

    wrong = send("ann", "try mirror grow")
    nights = if day == 4 { "3 nights" } else { "1 night" }
    expect wrong.starts_with("That fits 0 of {nights}. It goes wrong on night 1:\n")
    expect read_titles(wrong) == ["We mowed They replied Your theory"]
  })
}

// ## The board

// The rule is mirror. This ends on day 3.
fn rule_out_turn_and_largest() {
  join(["ann", "bo"])
  expect send("ann", "board") == "The board is empty. Add a theory like this:\n  pin mirror\n"
  expect send("ann", "pin mirror") == "* ann pins theory 1: mirror.\n"
  expect send("bo", "pin turn") == "* ann pins theory 1: mirror.\n* bo pins theory 2: turn.\n"
  _ = send("ann", "pin largest")
  expect ask("bo", "board") == "1. mirror (ann): fits\n2. turn (bo): fits\n3. largest (ann): fits\n"

  expect send("ann", "mow e5").contains("\nTonight won't tell our theories apart.\n")
  for line in ["mow e1", "look", "board"] {
    expect send("ann", line).contains("\nTonight tells these apart: 1 3 | 2\n")
  }

  expect pass_night(["ann", "bo"]).contains("\nRuled out: 2.\n")
  expect send("ann", "mow c3 c6 e6").contains("\nTonight tells these apart: 1 | 3\n")
  expect pass_night(["ann", "bo"]).contains("\nRuled out: 3.\n")
}

const board_on_day_3 = """
  1. mirror (ann): fits
  2. turn (bo): ruled out on night 1
  3. largest (ann): ruled out on night 2

  """

test "the board says which night ruled out each theory" {
  with_game(first_day(1, [:mirror]), () => {
    rule_out_turn_and_largest()
    expect send("bo", "board") == board_on_day_3
  })
}

test "a refusal at the board says why, changes nothing and isn't news" {
  unsuited = """
    A pinned theory needs the level's number of steps, out of its operations.
    At level 1, their rule has 1 step, out of:
      mirror turn slide outline largest grow
    """
  with_game(first_day(1, [:mirror]), () => {
    rule_out_turn_and_largest()
    expect ask("ann", "pin MIRROR") == "That's already on the board, as theory 1.\n"
    expect send("ann", "pin box") == "{unsuited}\n"
    expect send("ann", "pin mirror grow") == "{unsuited}\n"
    expect send("ann", "unpin 4") == "There's no theory 4 on the board.\n"
    expect send("ann", "answer 1") == "There's no question to answer.\n"
    expect send("ann", "trace 4") == "There's no theory 4 on the board.\n"
    for night in [3, 0, Int.min_value()] {
      expect send("ann", "trace 1 {night}") == "The album runs from night 1 to night 2.\n"
    }

    expect send("bo", "board") == board_on_day_3
    expect send("bo", "pin grow") == "* bo pins theory 4: grow.\n"
  })
}

test "pins, unpins and used numbers survive a crash" {
  with_game(first_day(1, [:mirror]), () => {
    rule_out_turn_and_largest()
    _ = receive("ann")
    news = "* bo unpins theory 3: largest.\n* bo pins theory 4: largest.\n"
    expect send("bo", "unpin 3\npin largest") == news and receive("ann") == news

    crash_and_rejoin()
    expect send("ann", "board") == board_on_day_3.replace("3. largest (ann)", "4. largest (bo)")
    _ = send("ann", "unpin 4")
    crash_and_rejoin()
    expect send("ann", "pin slide") == "* ann pins theory 5: slide.\n"
    expect not send("ann", "board").contains("largest")
  })
}

test "a ninth theory is refused until a night has ruled one out" {
  with_game(first_day(2, [:mirror, :grow]), () => {
    join(["ann", "bo"])
    expect send("ann", "pin mirror grow") == "* ann pins theory 1: mirror, then grow.\n"
    _ = send("ann", "pin grow mirror\npin turn grow")
    for step in Operation.all[..5] { _ = send("ann", "pin slide {step.name}") }
    expect send("ann", "pin turn turn").starts_with("The board is full, and all 8 theories fit.")

    _ = send("ann", "mow c3 c6 e6")
    _ = pass_night(["ann", "bo"])
    news = """
      * ann pins theory 9: turn, then turn.
      * Theory 3 is ruled out, and makes way: turn, then grow (ann).

      """
    expect ask("ann", "pin turn turn") == news and receive("bo") == news
  })
}

test "players who pin at once get a number each, in order, and only one gets the same steps" {
  with_server(() => {
    players = ["ann", "bo", "cy", "di"]
    join(players + ["ed"])
    set_disk_fault(:slow(200ms))
    replies = simulate(only: [], () => {
      tasks.map_index(4, at => send(players[at], "pin {Operation.all[at % 3].name}"))
    })

    wait(3s)
    expect figures(receive("ed"), " pins theory ") == [1, 2, 3]
    expect (replies + players.map(player => receive(player))).join("").count("already on") == 1
  })
}

// ## What dawn says of the board

// The rule is mirror. Every theory but grow fits the album, and turn also answers the question.
fn unsettled_question(day: Int) -> OpenVillage {
  album = List.filled(day - 1, Page { pattern: mown("e5"), reply: mown("e5") })
  conversation = OpenConversation { level: 1, rule: [:mirror], album, question: mown("b2") }
  OpenVillage { conversation, board: board_of([:turn, :largest, :grow, :mirror]) }
}

test "a missed question rules theories out" {
  var game = unsettled_question(day: 4)
  game.conversation.question = mown("b1")
  with_game(game, () => {
    join(["ann"])
    dawn = pass_night(["ann"], after: "mow b1")
    expect dawn.contains("hoped to see.\nRuled out: 1, 2.\n") and not dawn.contains("standing")
    expect send("ann", "board").contains("2. largest (ann): ruled out on night 4\n")
  })
}

test "the last dawn credits the theories that fit its page too, whether or not we won" {
  (day, route) = each((4, "mow h2"), (30, "mow h2"), (30, "mow b2"))
  credits = """
    Their rule was: mirror.
    Still standing: turn (ann).
    Still standing: mirror (ann).

    A new conversation begins.
    """
  with_game(unsettled_question(day), () => {
    join(["ann"])
    dawn = pass_night(["ann"], after: route)
    expect dawn.contains(credits) and not dawn.contains("Ruled out")
    expect send("ann", "board").starts_with("The board is empty.")
  })
}

test "the last dawn doesn't credit a theory that fits only its page" {
  var game = OpenVillage { ..question_with_no_pins(day: 4), board: board_of([:turn]) }
  game.conversation.question = mown("b2")
  with_game(game, () => {
    join(["ann"])
    expect pass_night(["ann"], after: "mow h2")
      .contains("Their rule was: mirror.\n\nA new conversation begins.")
  })
}

// ## Tracing

test "a trace draws each step for the asker alone, even of a theory that's ruled out" {
  steps = ["b2", "c2", "c1 b2 c2 d2 c3"].map(names => mown(names))
  with_game(first_day(2, [:mirror, :grow]), () => {
    join(["ann", "bo"])
    _ = send("ann", "pin slide grow\nmow b2")
    today = ask("bo", "trace 1")
    expect read_pictures(today) == steps and read_titles(today) == ["Today's field slide grow"]
    expect send("ann", "trace 1 1") == "This conversation's album is still empty.\n"

    expect pass_night(["ann", "bo"]).contains("Ruled out: 1.")
    night = ask("ann", "trace 1 1")
    expect read_pictures(night) == steps + [mown("h1 g2 h2 i2 h3")]
    expect read_titles(night) == ["We mowed slide grow", "They replied"]
    expect receive("bo") == ""
  })
}

test "a trace starts from a question and not from our answer, while it's open and once it's missed" {
  with_game(OpenVillage { ..question_with_no_pins(day: 4), board: board_of([:slide]) }, () => {
    join(["ann"])
    _ = send("ann", "mow e5")
    expect read_pictures(send("ann", "trace 1")) == [mown("a2"), mown("b2")]
    _ = send("ann", "sleep")
    expect read_pictures(send("ann", "trace 1 4")) == [mown("a2"), mown("b2"), mown("i2")]
  })
}

// ## Answering from the board

test "an answer mows and rakes as one route, which wakes its player and leaves her mower" {
  with_game(wrong_answer_with_two_pins(), () => {
    join(["ann", "bo"])
    _ = send("ann", "drive c2\nsleep")
    _ = receive("bo")
    expect send("ann", "answer 2") == "Theory 2 was ruled out on night 1.\n"
    expect send("ann", "answer 3") == "There's no theory 3 on the board.\n"
    expect send("bo", "who").starts_with("ann is in bed.") and todays_field() == mown("a9 h1")

    expect read_pictures(send("ann", "answer 1")).last() == two_shape_answer
    expect receive("bo") == "* ann mows f1 g1 f7 g7 h7 g8 and rakes a9. An answer costs no crop.\n"
    expect send("bo", "who").starts_with("ann is at c2.") and todays_field() == two_shape_answer

    dawn = pass_night(["ann", "bo"])
    expect dawn.contains("You understood them!") and dawn.contains("Level 2, day 1")
    expect dawn.contains("\nStill standing: mirror (ann).\n") and dawn.count("Still standing") == 1
    expect send("bo", "board").starts_with("The board is empty.")
    expect send("bo", "pin mirror grow") == "* bo pins theory 1: mirror, then grow.\n"
  })
}

test "an answer that someone changes is missed, and its theory still fits" {
  with_game(wrong_answer_with_two_pins(), () => {
    join(["ann", "bo"])
    _ = send("ann", "sleep\nanswer 1")
    _ = send("bo", "rake g8")
    dawn = pass_night(["ann", "bo"])
    expect dawn.contains("That wasn't it.") and not dawn.contains("Ruled out")
    expect send("bo", "board").starts_with("1. mirror (ann): fits\n")
  })
}

test "an answer, a route and an unpin that arrive together happen in the order of their news" {
  with_game(wrong_answer_with_two_pins(), () => {
    join(["ann", "bo", "cy", "di"])
    set_disk_fault(:slow(200ms))
    _ = simulate(only: [], () => {
      tasks.all(
        () => send("ann", "answer 1"),
        () => send("cy", "mow e5"),
        () => send("di", "unpin 1"),
      )
    })

    wait(3s)
    (before_answer, after_answer) = receive("bo").cut_text("* ann mows")
    expect before_answer.contains("* di unpins") == (after_answer is none)
    var expected = if after_answer is none { mown("a9 h1") } else { two_shape_answer }
    expected.set(pattern.center, (after_answer else before_answer).contains("* cy mows e5."))
    expect todays_field() == expected
  })
}
