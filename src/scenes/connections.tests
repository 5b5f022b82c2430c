// Names, talk, mistakes, and the limits on a connection.
import tasks
import server/scenarios { close, set_disk_fault, wait, write_bytes }
import /src/main { with_game, with_server }
import ./helpers/games { question_with_no_pins }
import ./helpers/players { join, receive, send }

with scenarios

// ## Coming, talking and going

test "players see each other come, talk and go" {
  with_server(() => {
    join(["ann"])
    join(["Bo"])
    expect send("Bo", "SAY Look up!\r") == "<Bo> Look up!\n"
    expect write_bytes("Bo", "quit\n", 1s).is_closed()
    expect receive("ann") == "* Bo drives in.\n<Bo> Look up!\n* Bo goes home.\n"
  })
}

test "of the players who ask for one name at once, only one gets it" {
  with_server(() => {
    replies = simulate(only: [], () => tasks.map(["ann", "Ann", "ANN"], name => send(name, name)))
    expect replies.count(reply => reply.contains("Welcome")) == 1
    expect replies.count(reply => reply.contains("already has that name")) == 2
  })
}

test "a dropped connection frees its name" {
  with_server(() => {
    join(["ann"])
    close("ann")
    wait(100ms)
    join(["ann"])
  })
}

test "a first line that isn't a name closes the connection" {
  with_server(() => {
    name = each("", "two words", "<ann>", "a".repeat(17))
    reply = write_bytes("stranger", "{name}\nann\n", 1s)
    expect reply.bytes().ends_with("A name is 1 to 16 letters or digits.\n")
    expect reply.is_closed()
  })
}

test "a name may have 16 characters" {
  with_server(() => {
    expect send("ann", "Abcdefgh12345678").contains("\nWelcome, Abcdefgh12345678.\n")
  })
}

test "a mistake is explained, and nobody else sees it" {
  with_server(() => {
    join(["ann", "bo"])
    expect send("ann", "dance") == "There's no command \"dance\". Type help for the list.\n"
    expect send("ann", "quit mowing there") == "Write it like this: quit\n"
    expect send("ann", "say hi\r* bo goes home.") == "Please send plain text.\n"
    expect send("ann", "  ") == ""
    expect receive("bo") == ""
  })
}

test "who lists the players and their mowers" {
  with_server(() => {
    join(["bo", "ann"])
    _ = send("bo", "mow c3\nsleep")
    expect send("ann", "who").ends_with("ann is at e5.\nbo is in bed.\n")
  })
}

test "every screen fits in 80 columns" {
  with_server(() => {
    var screens = send("ann", "ann\nhelp\nops\nops slide\nboard\npin box\npin turn\npin grow")
    screens += send("ann", "mow b1\nsleep\nlook\ntry box\n".repeat(4))
    screens += send("ann", "later\nsleep")
    screens += send("ann", "mow b1\nsleep\nlook\ntry box")
    expect screens.contains("We answered")
    for line in screens.lines() { expect line.size <= 80 }
  })
}

// ## Limits

test "a flood of lines is slowed, and none is lost" {
  with_server(() => {
    join(["ann", "bo"])
    _ = send("ann", "say hi\n".repeat(200))
    early = receive("bo").count("<ann> hi")
    expect 100 <= early <= 120
    wait(10s)
    expect early + receive("bo").count("<ann> hi") == 200
  })
}

test "a player who stops reading is dropped, without holding up the others" {
  with_server(() => {
    join(["ann", "bo"])
    speech = "x".repeat(1_000)
    for _ in 0..400 { expect send("ann", "say {speech}") == "<ann> {speech}\n" }
    expect receive("bo").ends_with("You fell too far behind.\n")
    expect receive("ann") == "* bo goes home.\n"
  })
}

test "a player who hangs up with replies unread still goes home" {
  with_game(question_with_no_pins(day: 27), () => {
    join(["ann", "bo"])
    set_disk_fault(:slow(1s))
    _ = write_bytes("ann", "mow a1\n{"album\n".repeat(40)}say done\n", 100ms)
    wait(5s)
    expect receive("bo") == "* ann mows a1. An answer costs no crop.\n"
    close("ann")
    expect receive("bo") == "<ann> done\n* ann goes home.\n"
  })
}

test "a line of over 1,024 bytes closes the connection" {
  with_server(() => {
    join(["ann"])
    expect send("ann", "say {"x".repeat(1_020)}").starts_with("<ann> x")
    expect send("ann", "say {"x".repeat(1_021)}") == "That line is too long.\n"
  })
}

test "a player who is silent for an hour is disconnected, whatever news they get" {
  with_server(() => {
    join(["ann"])
    wait(59m)
    expect not write_bytes("ann", "", 200ms).is_closed()
    wait(2m)
    expect receive("ann").ends_with("someone has parked your mower.\n")
  })
}

test "the field takes 200 players, and then turns one away until another leaves" {
  with_server(() => {
    for number in 1..=200 { expect send("p{number}", "p{number}").contains("Welcome") }
    expect send("late", "late") == "The field is full. Try again later.\n"
    close("p1")
    wait(3s)
    join(["later"])
  })
}
