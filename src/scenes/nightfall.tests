// When night falls, and which side of it a line is on. night_lines.tests goes on from there.
import tasks
import server/scenarios { close, send_sigterm, set_disk_fault, start, wait, write_bytes }
import /src/helpers { OpenVillage, mown }
import /src/main { with_game, with_server }
import ./helpers/games {
  first_day, question_with_mirror_pinned, two_shape_answer, wrong_answer_with_two_pins,
}
import ./helpers/players {
  ask, join, race_with_sleep, receive, send, send_after, todays_field, wait_until,
}
import ./helpers/screens { figures, put_off_news, read_pictures }

with scenarios

// ## Going to bed

test "night comes early once everyone is asleep, and driving wakes a player" {
  with_server(() => {
    join(["ann", "bo"])
    expect send("ann", "sleep") == "Mow something for the visitors first.\n"
    expect send("ann", "mow a1\nsleep").ends_with("* ann goes to bed (1 of 2 asleep).\n")
    _ = send("ann", "drive b2")
    expect send("bo", "sleep").ends_with("* bo goes to bed (1 of 2 asleep).\n")

    _ = send("ann", "sleep")
    expect receive("bo").contains("Night 1\n")
  })
}

test "players who go to bed at once bring one night" {
  with_server(() => {
    players = ["ann", "bo", "cy"]
    join(players)
    _ = send("ann", "mow a1")
    replies = simulate(only: [], () => tasks.map(players, player => send(player, "sleep\nsleep")))
    expect replies.all(reply => reply.count("Night falls") == 1)
    expect send("ann", "look").contains("day 2 of 30")
  })
}

test "a line that's sent right after the last sleep belongs to the next day" {
  with_server(() => {
    join(["ann"])
    _ = simulate(only: [], () => send("ann", "mow a1\nsleep\nmow a2 b2"))
    expect send("ann", "look").contains("day 2 of 30. Crop left: 18.")
  })
}

// ## Racing the last sleep

// Bo's news of Ann's route has to be on the same side of the night as the route itself.
fn expect_one_side_of_night(news: Str, route: Str) {
  (dusk, dawn) = news.cut_text("Night 1\n")
  visited = read_pictures(send("bo", "album"))[0]
  if dusk.contains("* ann ") {
    expect visited == if route == "mow b2" { mown("a1 c1 b2") } else { mown("c1") }
    expect todays_field() == mown("")
  } else {
    expect visited == mown("a1 c1")
    expect todays_field() == if route == "mow b2" { mown("b2") } else { mown("") }
    expect dawn?.contains("* ann mows b2.") == (route == "mow b2")
  }
}

test "a sleeper who gets up as the last player lies down keeps the day going, or is too late" {
  route = each("mow b2", "rake a1")
  lead = each(-200ms, 0s, 200ms)
  with_server(() => {
    join(["ann", "bo"])
    _ = send("ann", "mow a1 mow c1\nsleep")
    _ = receive("bo")
    news = race_with_sleep(route, lead)
    if lead != 0s { expect news.contains("Night 1") == (lead < 0s) }

    if news.contains("Night 1") {
      // The visitors never see half of a change of mind.
      expect read_pictures(news)[0] == mown("a1 c1")
      expect_one_side_of_night(news, route)
    } else {
      expect send("bo", "who").starts_with("ann is at ")
      expect todays_field() == if route == "mow b2" { mown("a1 c1 b2") } else { mown("c1") }
    }
  })
}

test "a sleeper's refused route doesn't keep the night away" {
  route = each("mow north 8", "mow a3 i3 i9 a9")
  lead = each(-200ms, 0s, 200ms)
  with_server(() => {
    join(["ann", "bo"])
    _ = send("ann", "mow a1\nsleep")
    expect race_with_sleep(route, lead).count("Night falls") == 1
  })
}

test "a sleeper who answers as the last player lies down keeps the day going, or is too late" {
  lead = each(-200ms, 0s, 200ms)
  with_game(wrong_answer_with_two_pins(), () => {
    join(["ann", "bo"])
    _ = send("ann", "sleep")
    news = race_with_sleep("answer 1", lead)
    if lead != 0s { expect news.contains("Night 4") == (lead < 0s) }

    if news.contains("Night 4") {
      expect read_pictures(news).last() == mown("a9 h1") and todays_field() == mown("")
    } else {
      expect send("bo", "who").starts_with("ann is at e5.") and todays_field() == two_shape_answer
    }
  })
}

test "a sleeper who types later as the last player lies down keeps the day going, or is too late" {
  lead = each(-200ms, 0s, 200ms)
  with_game(question_with_mirror_pinned(day: 4), () => {
    join(["ann", "bo"])
    _ = send("ann", "mow a1\nsleep")
    news = race_with_sleep("later", lead)
    was_in_time = news.contains(put_off_news)
    if lead != 0s { expect was_in_time == (lead > 0s) }
    expect news.contains("That wasn't it.") == not was_in_time
    expect send("bo", "look").contains("day 4 of 30") == was_in_time
  })
}

test "a sleeper's pin or unpin doesn't keep the day going, and is told on its side of the night" {
  line = each("pin turn", "unpin 1")
  lead = each(-200ms, 0s, 200ms)
  with_server(() => {
    join(["ann", "bo"])
    _ = send("ann", "mow a1\nsleep\npin mirror")
    expect ask("bo", "who").starts_with("ann is in bed.")
    (dusk, dawn) = race_with_sleep(line, lead).cut_text("Night 1\n")
    expect dusk.contains("(2 of 2 asleep)")
    expect dawn?.contains("pins theory") == not dusk.contains("pins theory")
    if lead != 0s { expect dusk.contains("pins theory") == (lead > 0s) }
  })
}

// ## Racing the clock

test "work that races the clock counts once, for the night or for the next day" {
  route = each("mow b2", "rake a1")
  lead = each(-200ms, 0s, 200ms, 700ms)
  with_server(() => {
    // The day begins when the first player joins.
    dawn = Clock.monotonic() + 5m
    join(["ann", "bo"])
    _ = send("ann", "mow a1 mow c1")
    wait(dawn - Clock.monotonic() - 2s)
    _ = receive("ann") + receive("bo")
    set_disk_fault(:slow(500ms))
    _ = simulate(only: [], () => send_after(dawn - lead - Clock.monotonic(), "ann", route))
    wait(3s)
    set_disk_fault(:ok)

    news = receive("bo")
    if lead != 0s {
      expect (read_pictures(news)[0] == mown("a1 c1")) == (lead < 0s)
    }

    expect_one_side_of_night(news, route)
  })
}

test "a later that races the clock makes the night an experiment only if it's announced first" {
  lead = each(-200ms, 0s, 200ms)
  with_game(OpenVillage { ..question_with_mirror_pinned(day: 4), field: mown("a1") }, () => {
    nightfall = Clock.monotonic() + 10m
    join(["ann", "bo"])
    wait(nightfall - Clock.monotonic() - 2s)
    set_disk_fault(:slow(500ms))
    _ = simulate(only: [], () => send_after(nightfall - lead - Clock.monotonic(), "ann", "later"))
    wait(3s)

    (dusk, dawn) = receive("bo").cut_text("Night 4\n")
    if lead != 0s { expect dusk.contains(put_off_news) == (lead > 0s) }
    expect dawn?.contains("We mowed") == dusk.contains(put_off_news)
    expect dawn?.contains(put_off_news) == false
  })
}

test "the clock's night waits for all the lines that arrived before it, whatever they are" {
  (lines, visited) =
    each(("mow a1\nlook\nmow a2\nboard\nmow a3", "a1 a2 a3"), ("mow a1\nsleep\nmow a2", "a1 a2"))
  with_game(first_day(1, [:mirror]), () => {
    nightfall = Clock.monotonic() + 5m
    join(["ann", "bo"])
    wait_until(nightfall - 500ms)
    set_disk_fault(:slow(2s))
    _ = write_bytes("ann", "{lines}\n", 10ms)
    wait(1s)
    _ = write_bytes("bo", "mow b1\n", 10ms)
    wait(20s)
    expect read_pictures(ask("bo", "album"))[0] == mown(visited) and todays_field() == mown("b1")
  })
}

// ## The order of the news

table Errand | line: Str {
  mow        | "mow b2"
  rake       | "rake b2"
  stray      | "mow north 8"
  look       | "look"
  album      | "album"
  sleep      | "sleep"
}

type Errands = List<Errand> where it.size <= 6

fn script(errands: [Errand]) -> Text { errands.map(errand => "{errand.line}\n").join("") }

// No screen is ahead of the night's news or behind it, and the last word on the crop is true.
fn expect_in_order(screens: Str, crop_left: Int) {
  var nights = 0
  for line in screens.lines() {
    if line.starts_with("* Night falls") { nights += 1 }
    if line.strip_prefix("Night ")?.to_int() is some(night) { expect night <= nights }
    expect figures(line, ", day ").all(day => day == nights + 1)
  }

  expect figures(screens, "Crop left: ").last() == crop_left
}

test "whatever players do as night falls, each is told of it in the order that it happened" (
  bos: Errands,
  cys: Errands,
) {
  lead = each(-100ms, 100ms, 200ms)
  with_server(() => {
    join(["ann", "bo", "cy"])
    _ = send("bo", "mow a1\nsleep") + send("cy", "sleep")
    set_disk_fault(:slow(200ms))
    scripts: List<(Text, Duration, Text)> = [
      ("ann", 0s, "sleep"),
      ("bo", lead, script(bos)),
      ("cy", lead, script(cys)),
      ("di", 200ms, "di"),
    ]

    early = simulate(only: [], () => {
      tasks.map(scripts, ((player, delay, lines)) => {
        send_after(100ms + delay, player, "{lines}\nlook")
      })
    })

    wait(5s)
    crop_left = figures(send("ed", "ed"), "Crop left: ")[0]
    for index, player in ["ann", "bo", "cy"] {
      expect_in_order(early[index] + receive(player), crop_left)
    }

    // Di may have come after the night, but then isn't told of it as news.
    newcomer = early[3] + receive("di")
    if newcomer.contains("* Night falls") { expect_in_order(newcomer, crop_left) }
  })
}

// ## Leaving and stopping

test "losing the last waking player doesn't hand in their unfinished pattern" {
  with_server(() => {
    join(["ann", "bo"])
    _ = send("ann", "mow a1")
    _ = send("bo", "sleep")
    close("ann")
    expect receive("bo").ends_with("Type sleep again to bring the night.\n")
    expect send("bo", "sleep").contains("Night 1\n")
  })
}

test "a sleeper who gets up and then leaves doesn't hand in their change" {
  with_server(() => {
    join(["ann", "bo"])
    _ = send("ann", "mow a1\nsleep")
    expect race_with_sleep("mow b2\nquit", 200ms).ends_with("sleep again to bring the night.\n")

    // Nor does a refused route bring the night that her leaving didn't.
    expect send("bo", "mow north 8") == "That route leaves the field, so your mower stays put.\n"
    expect send("bo", "sleep").contains("Night 1\n")
  })
}

test "the night doesn't wait forever for a driver who has gone" {
  with_server(() => {
    join(["ann", "bo"])
    _ = send("ann", "mow a1\nsleep")
    set_disk_fault(:slow(500ms))
    _ = write_bytes("ann", "mow b2\n", 100ms)
    close("ann")
    wait(2s)
    set_disk_fault(:ok)
    wait(5m)
    expect read_pictures(receive("bo"))[0] == mown("a1 b2")
  })
}

test "a sleep that's read during a shutdown doesn't hand in a waking player's answer" {
  with_server(() => {
    join(["ann"])
    expect send("ann", "mow b1\nsleep\n".repeat(3)).contains("Their question")
    join(["bo"])
    set_disk_fault(:slow(500ms))
    _ = write_bytes("bo", "mow b2\nmow b3\nsleep\n", 100ms)
    send_sigterm()

    set_disk_fault(:ok)
    start([])
    join(["cy"])
    sight = send("cy", "look")
    expect sight.contains("day 4 of 30") and read_pictures(sight).last() == mown("b2 b3")
  })
}

test "whatever the others have sent, a shutdown never ends the day of a player who is awake" (
  bos: Errands,
  cys: Errands,
) {
  delay = each(0s, 600ms)
  with_server(() => {
    join(["ann", "bo", "cy"])
    _ = send("ann", "mow a1")
    set_disk_fault(:slow(200ms))
    _ = write_bytes("bo", script(bos + [:sleep]), 10ms)
    _ = write_bytes("cy", script(cys + [:sleep]), 10ms)
    wait(delay)
    send_sigterm()

    set_disk_fault(:ok)
    start([])
    expect send("di", "di").contains("day 1 of 30")
  })
}
