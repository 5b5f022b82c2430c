// Lines that arrive at night, and wait for dawn.
import random
import server/scenarios { close, set_disk_fault, wait, write_bytes }
import /src/helpers { OpenVillage, board_of, mown }
import /src/main { with_game, with_server }
import /src/operation { Operation }
import ./helpers/games {
  eve_of_night, first_day, question_with_mirror_pinned, question_with_no_pins, two_shape_answer,
}
import ./helpers/players {
  Batch, ask, join, pass_night, play_through_night, receive, route_over, send, send_at_night,
  todays_field, villagers, wait_until,
}
import ./helpers/screens {
  after_dawn, evening_warning, figures, nothing_to_put_off, put_off_news, read_pictures, too_late,
}

with scenarios

// ## Their order

test "a player whose route arrives at night hears of the night before they see the new day" {
  with_server(() => {
    join(["ann", "bo"])
    _ = send("ann", "mow a1\nsleep")
    set_disk_fault(:slow(500ms))
    _ = write_bytes("bo", "sleep\n", 100ms)
    screens = send("ann", "mow b2")
    wait(3s)
    (dusk, dawn) = (screens + receive("ann")).cut_text("Night 1\n")
    expect not dusk.contains("day 2 of 30") and dawn?.contains("Crop left: 19.") == true
  })
}

test "a square that's mown and then raked at night is standing, whoever does which" {
  (mower, raker) = (each(villagers), each(villagers))
  lines = each("mow a1", "look\nmow a1")
  with_game(eve_of_night(3), () => {
    _ = play_through_night([(mower, lines), (raker, "rake a1")])
    expect todays_field() == mown("")
  })
}

test "a player's second line at night is ahead of another player's later one" {
  (mower, lines) = each(("ann", "mow a1\nmow a2"), ("di", "di\nmow a1\nmow a2"))
  with_game(eve_of_night(3), () => {
    _ = play_through_night([(mower, lines), ("cy", "rake a2")])
    expect todays_field() == mown("a1")
  })
}

test "of two pins at night the first is kept, and an answer clears an earlier route" {
  with_game(eve_of_night(3), () => {
    screens = play_through_night([("ann", "pin mirror\nmow a1"), ("bo", "pin mirror\nanswer 1")])
    expect screens["bo"].contains("That's already on the board, as theory 1.\n")
    expect send("bo", "board") == "1. mirror (ann): fits\n"
    [question, field] = read_pictures(send("bo", "look")) else panic("there's no question")
    expect field == Operation.mirror.apply(question)
    _ = send("cy", "sleep")
    expect pass_night(["ann", "bo"]).contains("You understood them!")
  })
}

const chores: List<Text> = [
  "mow a1", "rake a1", "mow north 8", "pin mirror", "unpin 1", "answer 1", "later", "look", "dance",
]

fn draw_batches(seed: Int, lines: [Text]) -> List<Batch> {
  var rng = random.new(seed)
  List.filled_by(6, _ => {
    chosen = List.filled_by(rng.between(1, 4), _ => lines[rng.below(lines.size)])
    (villagers[rng.below(villagers.size)], chosen.join("\n"))
  })
}

fn news_in(screens: Str) -> Text {
  screens.lines().filter(line => line.starts_with("* ")).join("\n")
}

test "lines that arrive at night do what they would if they were sent one by one after dawn" (
  seed: u16,
) {
  batches = draw_batches(seed, chores)
  var by_night = Map<Text, Text>(), outcome = ""
  with_game(eve_of_night(3), () => {
    by_night = play_through_night(batches)
    outcome = send("bo", "board\nlook")
  })

  var morning = question_with_no_pins(day: 4)
  morning.conversation.question = read_pictures(by_night["bo"])[2]
  with_game(morning, () => {
    join(villagers)
    var by_day = Map<Text, Text>()
    for (player, lines) in batches {
      for line in lines.lines() { by_day.get_or_insert(player, "").add(send(player, line)) }
    }

    for player in villagers {
      by_day.get_or_insert(player, "").add(receive(player))
      expect news_in(after_dawn(by_night[player])) == news_in(by_day[player])
    }

    expect outcome.cut_text("come in").0 == send("bo", "board\nlook").cut_text("come in").0
  })
}

test "a line that a limit holds back arrives when it's let through" {
  // By the time of Bo's line, Ann's last is behind the pace, the backlog, or neither.
  (looks, delay, field) = each((150, 1s, "a1"), (250, 20s, "a1"), (150, 20s, ""))
  with_game(eve_of_night(1), () => {
    join(["ann", "bo"])
    set_disk_fault(:slow(25s))
    _ = send("ann", "sleep") + send("bo", "sleep")
    _ = send("ann", "{"board\n".repeat(looks)}mow a1")
    set_disk_fault(:ok)
    wait(delay)
    _ = send("bo", "rake a1")
    wait(1m)
    expect todays_field() == mown(field) and receive("ann").count("The board is empty.") == looks
  })
}

// ## The new day judges them

test "a pin or unpin that arrives during a winning night is judged by the next conversation" {
  (line, reply) = each(
    ("pin turn", "A pinned theory needs the level's number of steps"),
    ("pin mirror grow", "* ann pins theory 1: mirror, then grow."),
    ("unpin 1", "There's no theory 1 on the board."),
    ("board", "The board is empty."),
  )
  with_game(
    OpenVillage { ..question_with_no_pins(day: 4), field: mown("i2"), board: board_of([:mirror]) },
    () => {
      join(["ann", "bo"])
      expect send_at_night(line).starts_with(reply)
    },
  )
}

test "an answer that arrives during a missed night 29 is for day 30's question" {
  game = OpenVillage {
    ..question_with_no_pins(day: 29),
    field: mown("a1"),
    board: board_of([:mirror]),
  }

  with_game(game, () => {
    join(["ann", "bo"])
    [question, field] = read_pictures(send_at_night("answer 1")) else panic("it was refused")
    expect question != mown("a2") and field == Operation.mirror.apply(question)
    expect read_pictures(ask("bo", "album 29")).last() == mown("a1")
    expect pass_night(["ann", "bo"]).contains("You understood them!")
  })
}

test "an answer that arrives during a winning night is refused" {
  game = OpenVillage {
    ..question_with_no_pins(day: 29),
    field: mown("i2"),
    board: board_of([:mirror]),
  }

  with_game(game, () => {
    join(["ann", "bo"])
    expect send_at_night("answer 1") == "There's no question to answer.\n"
    expect todays_field() == mown("")
  })
}

test "a later that arrives at night puts off the question that dawn shows" {
  with_game(first_day(1, [:mirror]), () => {
    join(["ann", "bo"])
    for _ in 1..=2 { _ = pass_night(["ann", "bo"], after: "mow c3 c6 e6") }
    _ = send("ann", "mow c3 c6 e6")
    expect send_at_night("later") == put_off_news
    news = receive("bo")
    expect news.contains("Their question") and news.ends_with("come in 10:00.\n{put_off_news}")
  })
}

test "a later that arrives while an answer is judged is too late to stop it" {
  (day, field, refusal) = each(
    (4, two_shape_answer, nothing_to_put_off),
    (4, mown("a1"), nothing_to_put_off),
    (29, mown("a1"), too_late),
  )
  with_game(OpenVillage { ..question_with_mirror_pinned(day), field }, () => {
    join(["ann", "bo"])
    expect send_at_night("later") == refusal
  })
}

// ## Their connections

test "a player who isn't reading holds up no one at dawn, and loses none of her replies" {
  with_game(OpenVillage { ..question_with_no_pins(day: 27), field: mown("e5") }, () => {
    screens = play_through_night([("di", "di\n{"album\n".repeat(40)}mow a1"), ("bo", "rake a1")])
    expect figures(after_dawn(screens["cy"]), "Crop left: ") == [19, 20]
    expect (screens["di"] + receive("di")).count("Night 1\n") == 40
  })
}

test "lines that arrived at night are carried out before their connection ends, and no others" {
  (ending, farewell) = each(("quit", "Goodbye.\n"), ("x".repeat(1_025), "That line is too long.\n"))
  with_game(eve_of_night(1), () => {
    screens = play_through_night([("ann", "mow a1\n{ending}\nmow a2"), ("bo", "mow a3")])
    expect screens["ann"].contains("day 2 of 30. Crop left: 19.")
    expect screens["ann"].ends_with(farewell) and todays_field() == mown("a1 a3")
  })
}

test "a player who hangs up at night has her routes driven and announced" {
  with_game(eve_of_night(1), () => {
    join(["ann", "bo"])
    set_disk_fault(:slow(1s))
    _ = send("bo", "sleep")
    _ = write_bytes("ann", "sleep\nmow a1\nmow a2\n", 100ms)
    close("ann")
    wait(5s)
    expect after_dawn(receive("bo"))
      == "* ann mows a1. Crop left: 19.\n* ann mows a2. Crop left: 18.\n* ann goes home.\n"
  })
}

test "a name is taken while its player waits for dawn" {
  with_game(eve_of_night(1), () => {
    screens = play_through_night([("di", "di\nmow a1"), ("other", "DI\nmow a2")])
    expect screens["other"].ends_with("Someone here already has that name.\n")
    expect todays_field() == mown("a1")
  })
}

// ## Going to bed before a question is seen

const new_question = "There's a new question. Type sleep again when the answer is ready.\n"

test "a route and a sleep that arrive at night don't throw its question away" {
  with_game(eve_of_night(3), () => {
    nightfall = Clock.monotonic() + 5m
    join(["ann"])
    set_disk_fault(:slow(1s))
    wait_until(nightfall + 200ms)
    early = send("ann", "mow a1\nsleep")
    wait(5s)
    set_disk_fault(:ok)

    morning = after_dawn((early + receive("ann")).trim_prefix(evening_warning))
    expect morning.ends_with(new_question)
    [question, field] = read_pictures(morning) else panic("there's no question")
    expect field == mown("a1") and morning.contains("day 4 of 30")
    expect send("ann", "who") == "ann is at a1.\n"
    expect figures(send("ann", "album"), "Night ") == [1, 2, 3]
    expect pass_night(["ann"], after: "rake a1 {route_over(Operation.mirror.apply(question))}")
      .contains("You understood them!")
  })
}

test "lines that are sent ahead pass the experiment days, and stop at the question" {
  with_game(first_day(1, [:mirror]), () => {
    join(["ann"])
    screens = send("ann", "{"mow c3 c6 e6\nsleep\n".repeat(3)}mow a1\nsleep")
    expect screens.count("Night falls") == 3 and screens.ends_with(new_question)
    sight = send("ann", "look")
    expect sight.contains("day 4 of 30") and read_pictures(sight)[1] == mown("a1")
  })
}

test "a sleep that was sent ahead into a question's empty field is told to mow" {
  with_server(() => {
    join(["ann"])
    screens = send("ann", "{"mow b1\nsleep\n".repeat(3)}sleep")
    expect screens.count("Night falls") == 3 and not screens.contains(new_question)
    expect screens.ends_with("Mow something for the visitors first.\n")
    sight = send("ann", "look")
    expect sight.contains("day 4 of 30") and sight.contains("Their question")
  })
}

test "whatever was sent before a question was shown, everyone begins its day awake" (seed: u16) {
  (game, day) = each(
    (eve_of_night(3), 4),
    (OpenVillage { ..question_with_no_pins(day: 29), field: mown("a1") }, 30),
  )
  batches = draw_batches(seed, chores + ["sleep", "mow b2\nsleep"]) + [("di", "di\nmow c3\nsleep")]
  with_game(game, () => {
    _ = play_through_night(batches)
    sight = send("bo", "who\nlook")
    expect sight.contains("day {day} of 30") and not sight.contains("in bed")
  })
}

test "a sleep that was sent ahead is refused even if the question has been put off" {
  with_game(eve_of_night(3), () => {
    join(["ann"])
    expect send("ann", "sleep\nlater\nmow a1\nsleep").ends_with(new_question)
  })
}

test "a late sleep by itself doesn't count for the next day, and isn't told of a question" {
  with_game(eve_of_night(each(1, 3)), () => {
    screens = play_through_night([("bo", "mow a1"), ("ann", "sleep")])
    expect not screens["ann"].contains(new_question) and not send("bo", "who").contains("in bed")
  })
}

test "a night that can't be saved doesn't make its question new again" {
  with_game(OpenVillage { ..question_with_no_pins(day: 4), field: mown("i2") }, () => {
    join(["ann"])
    set_disk_fault(:full)
    expect send("ann", "sleep\nsleep").count("trouble saving the night") == 2
  })
}
