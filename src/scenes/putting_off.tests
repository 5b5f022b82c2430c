// Putting a question off, by typing `later`.
import tasks
import server/scenarios { set_disk_fault, wait }
import /src/helpers { OpenVillage, mown }
import /src/main { with_game, with_server }
import ./helpers/games {
  first_day, question_with_mirror_pinned, two_shape_answer, two_shape_question,
}
import ./helpers/players {
  ask, crash_and_rejoin, join, pass_night, receive, route_over, send, todays_field,
}
import ./helpers/screens {
  figures, nothing_to_put_off, one_more_experiment, put_off_news, read_pictures, read_titles,
  too_late,
}

with scenarios

const not_back = """
  The question that we put off isn't back.
  They never ask one whose answer is in the album.

  """

const not_twice = "The visitors won't wait twice running.\n"

fn join_and_put_off() {
  join(["ann", "bo"])
  expect send("ann", "later") == put_off_news and receive("bo") == put_off_news
}

fn expect_question_back(dawn: Str, day: Int) {
  expect read_pictures(dawn).last() == two_shape_question
  expect dawn.contains("day {day} of 30. An answer costs no crop.")
  expect dawn.ends_with("The visitors come in 10:00.\n")
}

// ## The extra experiment

test "a question that's put off is back after one experiment, and can be won" {
  with_game(question_with_mirror_pinned(day: 4), () => {
    join_and_put_off()
    sight = send("ann", "look")
    expect read_titles(sight) == ["Today's field"]
    expect sight.contains("Level 1, day 4 of 30. Crop left: 20.\n{one_more_experiment}\n")
    expect figures(send("ann", "album"), "Night ") == [1, 2, 3]
    expect send("ann", "answer 1") == "There's no question to answer.\n"
    expect send("ann", "later") == nothing_to_put_off

    dawn = pass_night(["ann", "bo"], after: "mow a1 a9")
    expect read_pictures(dawn)[1] == mown("i1 i2 i3 i4 i5 i6 i7 i8 i9")
    expect_question_back(dawn, 5)
    expect ask("ann", "later") == not_twice
    expect pass_night(["ann", "bo"], after: "answer 1").contains("You understood them!")
  })
}

test "later wakes its player alone, and keeps her mower, the field and the clock" {
  with_game(OpenVillage { ..question_with_mirror_pinned(day: 4), field: mown("a9 h1") }, () => {
    nightfall = Clock.monotonic() + 10m
    join(["ann", "bo", "cy"])
    _ = send("ann", "drive c2\nsleep") + send("cy", "sleep")
    wait(1m)
    expect ask("ann", "later") == put_off_news
    expect ask("bo", "who") == "ann is at c2.\nbo is at e5.\ncy is in bed.\n"

    wait(nightfall - Clock.monotonic() - 8m + 500ms)
    expect send("ann", "look")
      .ends_with("Crop left: 18.\n{one_more_experiment}\nThe visitors come in 8:00.\n")

    expect_question_back(pass_night(["ann", "bo"]), 5)
    page = send("bo", "album 4")
    expect read_titles(page) == ["We mowed They replied"]
    expect read_pictures(page) == [mown("a9 h1"), mown("i9 b1")]
  })
}

test "once an answer has been missed, the next question can be put off" {
  with_game(question_with_mirror_pinned(day: 4), () => {
    join_and_put_off()
    _ = pass_night(["ann", "bo"], after: "mow a1 a9")
    expect pass_night(["ann", "bo"], after: "mow a1")
      .contains("day 6 of 30. Crop left: 17.\nThey'll ask a question after 2 more experiments.")
    _ = pass_night(["ann", "bo"], after: "mow a1")
    expect pass_night(["ann", "bo"], after: "mow a1").contains("Their question")
    expect ask("ann", "later") == put_off_news
  })
}

test "if nothing is mown, nobody comes and the question stays put off" {
  with_game(question_with_mirror_pinned(day: 4), () => {
    join_and_put_off()
    wait(10m)
    expect receive("bo")
      .ends_with("nobody came. The day starts over.\nThe visitors come in 5:00.\n")
    expect send("bo", "look").contains("day 4 of 30. Crop left: 20.\n{one_more_experiment}")
    expect_question_back(pass_night(["ann", "bo"], after: "mow a1 a9"), 5)
  })
}

test "a question that's put off on day 29 is back on day 30" {
  with_game(question_with_mirror_pinned(day: 29), () => {
    join_and_put_off()
    expect_question_back(pass_night(["ann", "bo"], after: "mow a1"), 30)
    expect ask("ann", "later") == too_late
  })
}

// ## Refusals

test "a later that's refused says why, changes nothing, wakes nobody and isn't news" {
  (game, refusal) = each(
    (first_day(1, [:mirror]), nothing_to_put_off),
    (question_with_mirror_pinned(day: 30), too_late),
    (
      OpenVillage { ..question_with_mirror_pinned(day: 4), crop: 6 },
      "An experiment can take 6 crop, and 7 squares are mown. Rake 1 first.\n",
    ),
  )
  with_game(game, () => {
    join(["ann", "bo"])
    _ = send("ann", "mow a1 a7\nsleep")
    before = ask("bo", "who\nlook")
    expect send("ann", "later") == refusal
    after = send("bo", "who\nlook")
    expect after.cut_text("come in").0 == before.cut_text("come in").0
  })
}

test "a second later is refused as twice running, even with more mown than the crop" {
  with_server(() => {
    join(["ann"])
    for _ in 1..=3 { _ = pass_night(["ann"], after: "mow b1") }
    dawn = pass_night(["ann"], after: "later\nmow b1")
    expect dawn.contains("Their question") and dawn.contains("day 5 of 30")
    expect read_pictures(send("ann", "mow a1 i1 i9 e9")).last()?.size() == 21
    expect send("ann", "later") == not_twice
  })
}

test "of a later and a route that's larger than the crop, only the first to arrive is accepted" {
  with_game(OpenVillage { ..question_with_mirror_pinned(day: 4), crop: 6 }, () => {
    join(["ann", "bo", "cy"])
    set_disk_fault(:slow(200ms))
    _ = simulate(
      only: [],
      () => tasks.all(() => send("ann", "later"), () => send("cy", "mow a1 a7")),
    )
    wait(3s)
    news = receive("bo")
    expect news == put_off_news
      or news == "* cy mows a1 a2 a3 a4 a5 a6 a7. An answer costs no crop.\n"
    expect todays_field().is_empty() == (news == put_off_news)
  })
}

test "a later survives a crash, and a restart doesn't give us another" {
  with_game(question_with_mirror_pinned(day: 4), () => {
    join_and_put_off()
    crash_and_rejoin()
    expect send("ann", "look").contains("day 4 of 30. Crop left: 20.\n{one_more_experiment}")
    expect send("ann", "later") == nothing_to_put_off
    expect_question_back(pass_night(["ann", "bo"], after: "mow a1 a9"), 5)
    crash_and_rejoin()
    expect send("ann", "later") == not_twice
  })
}

// ## Spoiling the question

test "an answer that's put off is an experiment, and a different question follows it" {
  with_game(question_with_mirror_pinned(day: 4), () => {
    join(["ann", "bo"])
    dawn = pass_night(["ann", "bo"], after: "answer 1\nlater")
    [experiment, _, question] = read_pictures(dawn) else panic("there's no question")
    expect read_titles(dawn) == ["We mowed They replied", "Their question"]
    expect experiment == two_shape_answer and question != two_shape_question
    expect ask("ann", "later") == not_twice
    expect pass_night(["ann", "bo"], after: "answer 1").contains("You understood them!")
  })
}

test "later warns that the question can be spoiled, and dawn says when it was" {
  lines = each("later\n{route_over(two_shape_question)}", "{route_over(two_shape_answer)}\nlater")
  with_game(question_with_mirror_pinned(day: 4), () => {
    join(["ann", "bo"])
    expect send("ann", lines).contains(put_off_news) and receive("bo").contains(put_off_news)
    dawn = pass_night(["ann", "bo"])
    page = send("bo", "album 4")
    expect dawn.contains("{page}{not_back}\nBeside it, they've left a pattern of their own.")
  })
}

test "a question that came back isn't called lost, then or once it's missed" {
  with_game(question_with_mirror_pinned(day: 4), () => {
    join_and_put_off()
    dawn = pass_night(["ann", "bo"], after: "mow a1 a9")
    expect_question_back(dawn, 5)
    dawns = dawn + pass_night(["ann", "bo"], after: "mow a1")
    for line in not_back.lines() { expect not dawns.contains(line) }
  })
}
