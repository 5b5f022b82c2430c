// The album, the visitors' questions, and the end of a conversation.
import server/scenarios
import /src/conversation { Page }
import /src/helpers { OpenConversation, OpenVillage, mown }
import /src/main { with_game, with_server }
import /src/operation { Operation, Steps }
import /src/puzzle
import ./helpers/games { first_day, question_under_rule, question_with_no_pins }
import ./helpers/players { join, pass_night, receive, route_over, send }
import ./helpers/screens { read_pictures }

with scenarios

test "the album shows each night as it was seen at dawn" {
  with_server(() => {
    join(["ann"])
    expect send("ann", "album") == "This conversation's album is still empty.\n"
    dawns = ["mow a1 c1", "mow d4 f6"].map(route => send("ann", "{route}\nsleep"))
    pages = [1, 2].map(night => send("ann", "album {night}"))
    expect dawns[0].contains(pages[0]) and dawns[1].contains(pages[1])
    expect send("ann", "album") == pages.join("\n")
    for night in [0, 3, Int.min_value()] {
      expect send("ann", "album {night}") == "The album runs from night 1 to night 2.\n"
    }
  })
}

// ## Asking a question

const no_fair_question = "They have no fair question yet. Show them something different."

test "the visitors wait for an experiment that settles their question" {
  with_game(first_day(1, [:mirror]), () => {
    join(["ann"])
    for _ in 1..=2 { _ = pass_night(["ann"], after: "mow e5") }
    dawn = pass_night(["ann"], after: "mow e5")
    expect dawn.ends_with(
      "day 4 of 30. Crop left: 20.\n{no_fair_question}\nThe visitors come in 5:00.\n"
    )

    next_dawn = pass_night(["ann"], after: "mow c3 c6 e6")
    expect next_dawn.contains("day 5 of 30") and next_dawn.contains("Their question")
  })
}

test "two theories that always agree don't hold up a question" {
  with_game(first_day(2, [:mirror, :grow]), () => {
    join(["ann"])
    for night in 1..=4 {
      expect pass_night(["ann"], after: "mow c3 c6 e6").contains("Their question") == (night == 4)
    }

    expect send("ann", "try grow mirror") == send("ann", "try mirror grow")
  })
}

test "visitors who can't think of a question go on replying" {
  // This rule changes nothing, so it has no good question.
  conversation = OpenConversation { level: 2, rule: [:mirror, :mirror], experiments_left: 1 }
  with_game(OpenVillage { conversation }, () => {
    join(["ann"])
    for _ in 0..2 {
      dawn = send("ann", "mow a1\nsleep")
      expect dawn.contains("They replied") and dawn.contains("no fair question yet")
    }
  })
}

test "an answer may fill the field, however little crop there is" {
  with_game(OpenVillage { ..question_under_rule(:mirror), crop: 6 }, () => {
    join(["ann", "bo"])
    route = List.filled_by(9, row => "mow a{row + 1} east 8").join(" ")
    expect send("ann", route).count("#") == 81 + 3  // The question has three.
    expect receive("bo") == "* ann mows 81 squares. An answer costs no crop.\n"
  })
}

// ## Day 30

test "after a miss on night 28, one experiment brings a last question" {
  with_game(question_with_no_pins(day: 28), () => {
    join(["ann"])
    dawn = pass_night(["ann"], after: "mow a1")
    expect dawn.contains("day 29 of 30") and not dawn.contains("Their question")
    expect dawn.contains("They'll ask a question after 1 more experiment.")

    last_dawn = pass_night(["ann"], after: "mow a1")
    expect last_dawn.contains("day 30 of 30") and last_dawn.contains("Their question")
  })
}

test "a miss on night 29 brings a last question at once, and a miss of that ends the conversation" {
  with_game(question_with_no_pins(day: 29), () => {
    join(["ann"])
    dawn = pass_night(["ann"], after: "mow a1")
    [_, expected, _, question] = read_pictures(dawn) else panic("there's no new question")
    expect expected == mown("i2") and question != mown("a2")
    expect dawn.contains("day 30 of 30. An answer costs no crop.")
    expect dawn.ends_with("The visitors come in 10:00.\n")

    ending = pass_night(["ann"], after: "mow a1")
    expect ending.contains("Their rule was: mirror.") and ending.contains("Level 1, day 1 of 30.")
  })
}

test "an album that settles nothing brings no question until day 30, which can be won" {
  with_game(first_day(1, [:mirror]), () => {
    join(["ann"])
    for night in 1..=28 {
      dawn = pass_night(["ann"], after: "mow e5")
      expect not dawn.contains("Their question") and dawn.contains(no_fair_question) == (night >= 3)
    }

    [_, _, question] =
      read_pictures(pass_night(["ann"], after: "mow e5")) else panic("there's no question")
    ending = pass_night(["ann"], after: route_over(Operation.mirror.apply(question)))
    expect ending.contains("Night 30\n") and ending.contains("Level 2, day 1 of 30.")
  })
}

test "visitors who can't think of any question for day 30 say that there's no time" {
  // This rule changes nothing, so it has no good question.
  album = List.filled(28, Page { pattern: mown("b1"), reply: mown("b1") })
  conversation = OpenConversation { level: 2, rule: [:mirror, :mirror], album }
  with_game(OpenVillage { conversation }, () => {
    join(["ann"])
    dawn = pass_night(["ann"], after: "mow a1")
    expect dawn.contains("day 30 of 30") and not dawn.contains("They'll ask")
    expect dawn.contains("There's no time for another question before they change the subject.")
  })
}

// ## Endings

test "the thirtieth night reveals the rule in its order, and a right answer on it still wins" {
  rule: Steps = [:slide, :mirror]
  album = List.filled(29, Page { pattern: mown("b1"), reply: mown("g1") })
  conversation = OpenConversation { level: 2, rule, album, question: mown("a2") }
  (route, outcome, level) = each(("mow h2", "understood", 3), ("mow a2", "never understood", 2))
  with_game(OpenVillage { conversation }, () => {
    join(["ann"])
    dawn = send("ann", "{route}\nsleep")
    expect dawn.contains("Night 30\n") and dawn.contains("Their rule was: slide, then mirror.\n")
    expect dawn.contains("You understood them!") == (level == 3)
    expect dawn.contains("the visitors change the subject") == (level == 2)
    expect dawn.contains("Level {level}, day 1 of 30. Crop left: 20.")
    expect send("ann", "history") == "Level 2, {outcome}: slide, then mirror.\n"
  })
}

test "the dawn that introduces level 3 or 5 says that its rule has a new operation" {
  level = each(1..=puzzle.top_level)
  album = List.filled(29, Page { pattern: mown("b1"), reply: mown("h1") })
  conversation = OpenConversation { level, rule: [:mirror], album, question: mown("a2") }
  (route, next_level) = each(("mow i2", min(level + 1, 7)), ("mow a2", level))
  with_game(OpenVillage { conversation }, () => {
    join(["ann"])
    dawn = send("ann", "{route}\nsleep")
    expect dawn.contains("A new conversation begins. At level {next_level},")
    match next_level {
      3 => expect dawn.contains("\nIt uses at least one of: twin fall box\n")
      5 => expect dawn.contains("\nIt uses at least one of: smallest bridge prune\n")
      else => expect not dawn.contains("at least one")
    }
  })
}
