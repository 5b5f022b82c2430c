// These tests run the real main on a simulated network, disk and clock.
import tasks
import server/scenarios { checkpoint, close, send_sigterm, wait, write_bytes }

with scenarios

fn with_server(scenario: fn()) {
  scenarios.run(main, settings: ["--listen", "127.0.0.1:8090"], scenario)
}

// Sends a line on the player's connection, and returns what arrives within a second.
fn send(player: Str, line: Str) -> Text { write_bytes(player, "{line}\n", 1s).bytes().utf8_lossy() }

fn receive(player: Str) -> Text { write_bytes(player, "", 200ms).bytes().utf8_lossy() }

// Brings the players in, and skips their greetings.
fn join(players: [Str]) {
  for player in players { expect send(player, player).contains("Welcome, {player}.") }
  for player in players { _ = receive(player) }
}

test "players see each other come, talk and go" {
  with_server(() => {
    join(["ann"])
    join(["Bo"])
    expect send("Bo", "SAY Look up!\r") == "<Bo> Look up!\n"
    expect write_bytes("Bo", "quit\n", 1s).is_closed()
    expect receive("ann") == "* Bo drives in.\n<Bo> Look up!\n* Bo goes home.\n"
  })
}

test "of the players who ask for one name at once, only one gets it" {
  with_server(() => {
    replies = simulate(only: [], () => tasks.map(["ann", "Ann", "ANN"], name => send(name, name)))
    expect replies.count(reply => reply.contains("Welcome")) == 1
    expect replies.count(reply => reply.contains("already has that name")) == 2
  })
}

test "a dropped connection frees its name" {
  with_server(() => {
    join(["ann"])
    close("ann")
    wait(100ms)
    join(["ann"])
  })
}

test "a first line that isn't a name closes the connection" {
  with_server(() => {
    name = each("", "two words", "<ann>", "a".repeat(17))
    reply = write_bytes("stranger", "{name}\nann\n", 1s)
    expect reply.bytes().ends_with("A name is 1 to 16 letters or digits.\n")
    expect reply.is_closed()
  })
}

test "a mistake is explained, and nobody else sees it" {
  with_server(() => {
    join(["ann", "bo"])
    expect send("ann", "dance") == "There's no command \"dance\". Type help for the list.\n"
    expect send("ann", "quit mowing there") == "Write it like this: quit\n"
    expect send("ann", "say hi\r* bo goes home.") == "Please send plain text.\n"
    expect send("ann", "  ") == ""
    expect receive("bo") == ""
  })
}

test "a shutdown doesn't wait for an idle player" {
  with_server(() => {
    join(["ann"])
    since = checkpoint()
    send_sigterm()
    expect since.exit_codes() == [0]
    elapsed_ms = checkpoint().at - since.at
    expect elapsed_ms < 1000
  })
}
