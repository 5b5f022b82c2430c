// These tests run the real main on a simulated network, disk and clock.
import random
import sim
import tasks
import server/rules
import server/scenarios {
  checkpoint, close, kill, move_clock, power_loss, send_sigterm, set_disk_fault, start, wait,
  write_bytes,
}
import server/store
import ./conversation { Ending, Page }
import ./helpers { OpenConversation, OpenVillage, all_theories, board_of, mown }
import ./operation { Operation, apply_all }
import ./pattern { Pattern }
import ./puzzle
import ./scenes/helpers/games {
  eve_of_night, first_day, question_with_mirror_pinned, question_with_no_pins, two_shape_answer,
  two_shape_question, wrong_answer_with_two_pins,
}
import ./scenes/helpers/players {
  Batch, ask, crash_and_rejoin, join, pass_night, play_through_night, race_with_sleep, receive,
  route_over, send, send_after, send_at_night, todays_field, villagers, wait_until,
}
import ./scenes/helpers/screens {
  later_news, nothing_to_put_off, one_more_experiment, too_late, after_dawn, evening_warning,
  figures, read_pictures, read_titles,
}
import ./village { Village }

with scenarios

const listen_flags: List<Text> = ["--listen", "127.0.0.1:8090"]

// Starts from a new village.
pub fn with_server(scenario: fn()) { scenarios.run(main, settings: listen_flags, scenario) }

// This is saved just as State is, but lets a test start from any game.
data OpenState is store.Tables { village: Village? = none }

OpenState is saved_state.Stored {
  fn rules(_before: OpenState, _after: OpenState, edit _tx: saved_state.Tx) {}
}

pub fn with_game(game: OpenVillage, scenario: fn()) {
  with_save(OpenState { village: game.close() }, scenario)
}

// `game` may have today's layout or an older one.
pub fn with_save<S: saved_state.Stored>(game: S, scenario: fn()) {
  scenarios.run(() => {
    save(game) catch failure { panic("can't save the game: {failure}") }
    main()
  }, settings: listen_flags, scenario)
}

fn save<S: saved_state.Stored>(game: S) {
  if Env.get("HAS_CRASHED") is not none { return }  // The game goes on from where it was.
  saves = saved_state.Database<S>.new()
  with saved_state.Store = saves.open_in("data") {
    saves.change(rules.no_caller(), (saved, _) => saved = game)
    saves.close()
  }
}

test "a shutdown doesn't wait for an idle player" {
  with_server(() => {
    join(["ann"])
    since = checkpoint()
    send_sigterm()
    expect since.exit_codes() == [0]
    elapsed_ms = checkpoint().at - since.at
    expect elapsed_ms < 1000
  })
}

// A night begins by drawing a seed, so this stands in for any bug that it might hit.
type PanicsAfter { time: Moment }

PanicsAfter is Random {
  forward below

  fn bytes(self, n: Int) -> List<u8> {
    if Clock.now() > @time { panic("a planted bug") }
    Random.bytes(n)
  }
}

test "a panic in the night loses neither the server nor the field" {
  sim.allow_panics(1)
  scenarios.run(
    () => {
      with Random = PanicsAfter { time: Clock.now() + 1h } { main() }
    },
    settings: listen_flags,
    () => {
      join(["ann"])
      _ = send("ann", "mow a1")
      move_clock(2h)
      expect send("ann", "sleep").contains("trouble saving the night")
      move_clock(-2h)
      expect send("ann", "sleep").contains("Night 1\n")
    },
  )
}

test "the album shows each night as it was seen at dawn" {
  with_server(() => {
    join(["ann"])
    expect send("ann", "album") == "This conversation's album is still empty.\n"
    dawns = ["mow a1 c1", "mow d4 f6"].map(route => send("ann", "{route}\nsleep"))
    pages = [1, 2].map(night => send("ann", "album {night}"))
    expect dawns[0].contains(pages[0]) and dawns[1].contains(pages[1])
    expect send("ann", "album") == pages.join("\n")
    for night in [0, 3, Int.min_value()] {
      expect send("ann", "album {night}") == "The album runs from night 1 to night 2.\n"
    }
  })
}

// ## Starting from a chosen game

test "the thirtieth night reveals the rule in its order, and a right answer on it still wins" {
  rule: List<Operation> = [:slide, :mirror]
  album = List.filled(29, Page { pattern: mown("b1"), reply: mown("g1") })
  conversation = OpenConversation { level: 2, rule, album, question: mown("a2") }
  (route, outcome, level) = each(("mow h2", "understood", 3), ("mow a2", "never understood", 2))
  with_game(OpenVillage { conversation }, () => {
    join(["ann"])
    dawn = send("ann", "{route}\nsleep")
    expect dawn.contains("Night 30\n") and dawn.contains("Their rule was: slide, then mirror.\n")
    expect dawn.contains("You understood them!") == (level == 3)
    expect dawn.contains("the visitors change the subject") == (level == 2)
    expect dawn.contains("Level {level}, day 1 of 30. Crop left: 20.")
    expect send("ann", "history") == "Level 2, {outcome}: slide, then mirror.\n"
  })
}

test "the dawn that introduces level 3 or 5 says that its rule has a new operation" {
  level = each(1..=puzzle.top_level)
  album = List.filled(29, Page { pattern: mown("b1"), reply: mown("h1") })
  conversation = OpenConversation { level, rule: [:mirror], album, question: mown("a2") }
  (route, next_level) = each(("mow i2", min(level + 1, 7)), ("mow a2", level))
  with_game(OpenVillage { conversation }, () => {
    join(["ann"])
    dawn = send("ann", "{route}\nsleep")
    expect dawn.contains("A new conversation begins. At level {next_level},")
    match next_level {
      3 => expect dawn.contains("\nIt uses at least one of: twin fall box\n")
      5 => expect dawn.contains("\nIt uses at least one of: smallest bridge prune\n")
      else => expect not dawn.contains("at least one")
    }
  })
}

test "after a miss on night 28, one experiment brings a last question" {
  with_game(question_with_no_pins(day: 28), () => {
    join(["ann"])
    dawn = pass_night(["ann"], after: "mow a1")
    expect dawn.contains("day 29 of 30") and not dawn.contains("Their question")
    expect dawn.contains("They'll ask a question after 1 more experiment.")

    last_dawn = pass_night(["ann"], after: "mow a1")
    expect last_dawn.contains("day 30 of 30") and last_dawn.contains("Their question")
  })
}

test "a miss on night 29 brings a last question at once, and a miss of that ends the conversation" {
  with_game(question_with_no_pins(day: 29), () => {
    join(["ann"])
    dawn = pass_night(["ann"], after: "mow a1")
    [_, expected, _, question] = read_pictures(dawn) else panic("there's no new question")
    expect expected == mown("i2") and question != mown("a2")
    expect dawn.contains("day 30 of 30. An answer costs no crop.")
    expect dawn.ends_with("The visitors come in 10:00.\n")

    ending = pass_night(["ann"], after: "mow a1")
    expect ending.contains("Their rule was: mirror.") and ending.contains("Level 1, day 1 of 30.")
  })
}

const no_fair_question = "They have no fair question yet. Show them something different."

test "the visitors wait for an experiment that settles their question" {
  with_game(first_day(1, [:mirror]), () => {
    join(["ann"])
    for _ in 1..=2 { _ = pass_night(["ann"], after: "mow e5") }
    dawn = pass_night(["ann"], after: "mow e5")
    expect dawn.ends_with(
      "day 4 of 30. Crop left: 20.\n{no_fair_question}\nThe visitors come in 5:00.\n"
    )

    next_dawn = pass_night(["ann"], after: "mow c3 c6 e6")
    expect next_dawn.contains("day 5 of 30") and next_dawn.contains("Their question")
  })
}

test "two theories that always agree don't hold up a question" {
  with_game(first_day(2, [:mirror, :grow]), () => {
    join(["ann"])
    for night in 1..=4 {
      expect pass_night(["ann"], after: "mow c3 c6 e6").contains("Their question") == (night == 4)
    }

    expect send("ann", "try grow mirror") == send("ann", "try mirror grow")
  })
}

test "an album that settles nothing brings no question until day 30, which can be won" {
  with_game(first_day(1, [:mirror]), () => {
    join(["ann"])
    for night in 1..=28 {
      dawn = pass_night(["ann"], after: "mow e5")
      expect not dawn.contains("Their question") and dawn.contains(no_fair_question) == (night >= 3)
    }

    [_, _, question] =
      read_pictures(pass_night(["ann"], after: "mow e5")) else panic("there's no question")
    ending = pass_night(["ann"], after: route_over(Operation.mirror.apply(question)))
    expect ending.contains("Night 30\n") and ending.contains("Level 2, day 1 of 30.")
  })
}

test "visitors who can't think of any question for day 30 say that there's no time" {
  // This rule changes nothing, so it has no good question.
  album = List.filled(28, Page { pattern: mown("b1"), reply: mown("b1") })
  conversation = OpenConversation { level: 2, rule: [:mirror, :mirror], album }
  with_game(OpenVillage { conversation }, () => {
    join(["ann"])
    dawn = pass_night(["ann"], after: "mow a1")
    expect dawn.contains("day 30 of 30") and not dawn.contains("They'll ask")
    expect dawn.contains("There's no time for another question before they change the subject.")
  })
}

test "visitors who can't think of a question go on replying" {
  // This rule changes nothing, so it has no good question.
  conversation = OpenConversation { level: 2, rule: [:mirror, :mirror], experiments_left: 1 }
  with_game(OpenVillage { conversation }, () => {
    join(["ann"])
    for _ in 0..2 {
      dawn = send("ann", "mow a1\nsleep")
      expect dawn.contains("They replied") and dawn.contains("no fair question yet")
    }
  })
}

test "an answer may fill the field, however little crop there is" {
  with_game(OpenVillage { ..question_under_rule(:mirror), crop: 6 }, () => {
    join(["ann", "bo"])
    route = List.filled_by(9, row => "mow a{row + 1} east 8").join(" ")
    expect send("ann", route).count("#") == 81 + 3  // The question has three.
    expect receive("bo") == "* ann mows 81 squares. An answer costs no crop.\n"
  })
}

// ## The secret

// The game's rule is `step`, and it has one night and an open question.
fn question_under_rule(step: Operation) -> OpenVillage {
  album: List<Page> = [Page { pattern: mown("e1"), reply: step.apply(mown("e1")) }]
  question = mown("a1 a2 c7")
  OpenVillage { conversation: OpenConversation { level: 1, rule: [step], album, question } }
}

// Returns all that Ann and Bo are sent, and the log, while they try everything short of a night.
fn pry(step: Operation) -> Text {
  var lines: List<Text> = [
    "look", "album", "album 1", "album 2", "history", "ops", "help", "who", "say hi", "dance",
    "sleep", "mow north 8", "mow i1 i2 mow g7", "look", "rake i1 i2 rake g7", "mow a1 a2", "sleep",
  ]
  for other in Operation.all { lines += ["try {other.name}", "ops {other.name}"] }
  for at, other in Operation.all[..7] {
    number = at + 1
    lines += ["pin {other.name}", "trace {number}", "trace {number} 1", "answer {number}", "board"]
  }

  lines += ["unpin 1", "later", "later", "look", "board", "sleep"]

  var screens = ""
  with_game(question_under_rule(step), () => {
    since = checkpoint()
    screens = send("ann", "ann") + send("bo", "bo")
    for line in lines { screens += send("ann", line) + receive("bo") }
    set_disk_fault(:full)
    screens += send("ann", "mow a9") + send("bo", "sleep") + since.log_lines().join("\n")
  })

  screens
}

test "two rules that fit the album can't be told apart, even by mowing either one's answer" {
  screens = pry(:mirror)
  expect screens.contains("Their question") and screens.contains("trouble saving the night")
  expect screens.contains("1. mirror (ann): fits") and screens.contains("5. largest (ann): fits")
  expect screens == pry(:largest)
}

// ## A whole game, played from the screen alone

fn share_mowing(squares: [pattern.Square]) {
  for index, square in squares { _ = send(["ann", "bo"][index % 2], "mow {square}") }
}

fn win_conversation(level: puzzle.Level) {
  var theories = all_theories(level), rng = random.new(level)
  loop {
    var dawn = ""
    if read_pictures(send("bo", "look")) is [question, _] {
      album = read_pictures(send("bo", "album"))
      share_mowing(apply_all(theories[0], question).squares())
      dawn = pass_night(["ann", "bo"])
      [asked, expected, answered] = read_pictures(dawn) else panic("there was no verdict")
      expect asked == question and not album.has(expected)
      expect dawn.contains("You understood them!") == (answered == expected)
      if answered == expected { return }
      expect dawn.contains("Night 30\n")  // Until then, any theory that fits has to win.
    } else {
      share_mowing(puzzle.doodle(edit rng).squares().first_items(6))
      dawn = pass_night(["ann", "bo"])
    }

    pictures = read_pictures(dawn)
    theories.retain(theory => apply_all(theory, pictures[0]) == pictures[1])
    expect not theories.is_empty()
  }
}

test "two players can reason their way through every level, across restarts" {
  set_time_limit(120s)
  with_server(() => {
    for level in 1..=puzzle.top_level {
      join(["ann", "bo"])
      expect send("bo", "look").contains("Level {level}, day 1 of 30. Crop left: 20.")
      win_conversation(level)
      expect send("bo", "history").lines()[level - 1].starts_with("Level {level}, understood: ")

      for player in ["ann", "bo"] { close(player) }
      power_loss()
      start([])
    }
  })
}
