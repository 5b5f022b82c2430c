// How long a day lasts, and when its clock stands still.
import server/scenarios { close, kill, set_disk_fault, start, wait }
import /src/helpers { mown }
import /src/main { with_day_length, with_game, with_server }
import ./helpers/games { first_day, question_with_mirror_pinned }
import ./helpers/players { ask, join, pass_night, receive, send, wait_until }
import ./helpers/screens { evening_warning, read_pictures }

with scenarios

// ## The length of a day

test "the day ends by itself after a warning, and stands still while the field is empty" {
  with_server(() => {
    join(["ann"])
    _ = send("ann", "mow a1")
    wait(3m)
    close("ann")
    wait(9m)

    join(["bo"])
    wait(3m + 55s)
    expect receive("bo") == ""
    wait(1m)
    expect receive("bo") == "* Lights are gathering over the hill. The visitors come in 1:00.\n"
    wait(5s)
    expect receive("bo").contains("Night 1\n")
    wait(5m)
    expect receive("bo").contains("Nothing was mown, and nobody came.")
  })
}

test "a question gets twice as long, and is missed if it's unanswered at dawn" {
  with_server(() => {
    join(["ann"])
    dawns = send("ann", "mow b1\nsleep\n".repeat(3))
    expect dawns.contains("Their question") and dawns.ends_with("The visitors come in 10:00.\n")
    wait(595s)
    expect not receive("ann").contains("Night")
    wait(5s)
    expect receive("ann").contains("That wasn't it.")
  })
}

// Returns what Ann is sent at that time, and expects her to be sent nothing sooner.
fn first_news_at(time: MonotonicTime) -> Text {
  wait_until(time - 300ms)
  expect receive("ann") == ""
  receive("ann")
}

test "the warning comes a fifth of an ordinary day before night, on a question's day too" {
  warning = "* Lights are gathering over the hill. The visitors come in 0:02.\n"
  with_day_length("10s", () => {
    joined = Clock.monotonic()
    expect send("ann", "ann").ends_with("The visitors come in 0:10.\n")
    expect first_news_at(joined + 8s) == warning

    for _ in 1..=2 { _ = pass_night(["ann"], after: "mow b1") }
    dawn = Clock.monotonic()
    expect send("ann", "mow b1\nsleep").ends_with("The visitors come in 0:20.\n")
    expect first_news_at(dawn + 18s) == warning
  })
}

test "a day of 24 hours is counted in minutes" {
  with_day_length("24h", () => {
    expect send("ann", "ann").ends_with("The visitors come in 1440:00.\n")
  })
}

// ## An empty village

test "the new day stands still if the last player left during the night" {
  with_server(() => {
    join(["ann"])
    _ = send("ann", "mow a1")
    set_disk_fault(:slow(2s))
    wait(5m)
    close("ann")
    wait(1m)
    join(["bo"])
    sight = send("bo", "look")
    expect sight.contains("day 2 of 30") and sight.ends_with("The visitors come in 5:00.\n")
  })
}

test "a newcomer to an empty village gets the day's full time, and the next player doesn't" {
  (farewell, minutes) = each(("quit", 10), ("later\nquit", 5))
  with_game(question_with_mirror_pinned(day: 4), () => {
    dawn = Clock.monotonic()
    join(["ann"])
    _ = send("ann", "mow f1")
    wait_until(dawn + 10m - 1s)
    expect send("ann", farewell).starts_with(evening_warning)

    joined = Clock.monotonic()
    greeting = send("bo", "bo")
    expect read_pictures(greeting).last() == mown("f1")
    expect greeting.ends_with("The visitors come in {minutes}:00.\n")
    wait_until(joined + 2m + 500ms)
    expect send("cy", "cy").ends_with("The visitors come in {minutes - 2}:00.\n")

    wait_until(joined + 1m * (minutes - 1) - 1s)
    expect receive("bo") == "* cy drives in.\n" and receive("cy") == ""
    wait(1s)
    expect receive("bo") == evening_warning and receive("cy") == evening_warning
  })
}

type Departure = quits | hangs_up | puts_off_and_quits | server_crashes

// One player has the village to herself for this long, which may take in a night or two.
data Stay { seconds: Int where 0 <= it <= 700, departure: Departure }

type Stays = List<Stay> where it.size <= 3

test "however the village was left empty, the next player gets a whole day and a warning" (
  stays: Stays,
) {
  with_game(each(first_day(1, [:mirror]), question_with_mirror_pinned(day: 4)), () => {
    for stay in stays {
      _ = send("ann", "ann\nmow b1")
      wait(1s * stay.seconds)
      match stay.departure {
        :quits => _ = ask("ann", "quit")
        :hangs_up => {}
        :puts_off_and_quits => _ = ask("ann", "later\nquit")
        :server_crashes => {
          kill()
          start(["HAS_CRASHED=1"])
        }
      }

      close("ann")
      wait(1s)
    }

    joined = Clock.monotonic()
    day = if send("bo", "bo\nmow a1").contains("Their question") { 10m } else { 5m }
    wait_until(joined + day - 1s)
    expect receive("bo") == evening_warning
    wait(2s)
    expect receive("bo").contains("Night falls")
  })
}
