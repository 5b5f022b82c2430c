// What the players do in a scene. Each has a connection with the same name as theirs.
import sim
import tasks
import server/scenarios { close, kill, set_disk_fault, start, wait, write_bytes }
import /src/pattern { Pattern }
import ./screens { after_dawn, read_pictures }

// Sends a line on the player's connection, and returns what arrives within a second.
pub fn send(player: Str, line: Str) -> Text {
  write_bytes(player, "{line}\n", 1s).bytes().utf8_lossy()
}

pub fn receive(player: Str) -> Text { write_bytes(player, "", 200ms).bytes().utf8_lossy() }

// Returns what the player is sent in reply, without any older news.
pub fn ask(player: Str, line: Str) -> Text {
  _ = receive(player)
  send(player, line)
}

pub fn send_after(delay: Duration, player: Str, line: Str) -> Text {
  if delay > 0s { _ = tasks.sleep(delay) }
  send(player, line)
}

// Brings the players in, and skips their greetings.
pub fn join(players: [Str]) {
  for player in players { expect send(player, player).contains("Welcome, {player}.") }
  for player in players { _ = receive(player) }
}

pub fn crash_and_rejoin() {
  kill()
  for player in ["ann", "bo"] { close(player) }
  start(["HAS_CRASHED=1"])
  join(["ann", "bo"])
}

pub fn wait_until(time: MonotonicTime) { wait(time - Clock.monotonic()) }

// Returns the field as Bo sees it.
pub fn todays_field() -> Pattern {
  read_pictures(send("bo", "look")).last() else panic("no field")
}

pub fn route_over(picture: Pattern) -> Text {
  picture.squares().map(square => "mow {square}").join(" ")
}

// ## Bringing the night

// The first player sends `after`, and then each goes to bed. Returns what the last sees at dawn.
pub fn pass_night(players: [Str], after: Str = "") -> Text {
  if not after.is_empty() { _ = send(players[0], after) }
  var dawn = ""
  for player in players { dawn = ask(player, "sleep") }
  dawn
}

// Ann sends a route, and Bo goes to bed `lead` later, or earlier if that's negative. Saving is slow
// enough for the two to overlap. Returns all that Bo is sent.
pub fn race_with_sleep(route: Str, lead: Duration) -> Text {
  set_disk_fault(:slow(500ms))
  (_, news) = simulate(only: [], () => {
    tasks.all(() => send_after(-lead, "ann", route), () => send_after(lead, "bo", "sleep"))
  })

  wait(3s)
  set_disk_fault(:ok)
  _ = receive("ann")
  news + receive("bo")
}

// Ann's line arrives while the night is being saved. Returns what she's sent after the dawn's news.
pub fn send_at_night(line: Str) -> Text {
  _ = send("ann", "sleep")
  set_disk_fault(:slow(500ms))
  _ = write_bytes("bo", "sleep\n", 100ms)
  early = send("ann", line)
  wait(3s)
  set_disk_fault(:ok)
  after_dawn(early + receive("ann"))
}

pub const villagers: List<Text> = ["ann", "cy", "bo"]

// A player, and some lines that they send at once.
pub type Batch = (Text, Text)

// The villagers join and go to bed, and the batches arrive one after another during that night.
// Returns what each is sent from nightfall on.
pub fn play_through_night(batches: [Batch]) -> Map<Text, Text> {
  join(villagers)
  set_disk_fault(:slow(3s))
  for player in villagers { _ = write_bytes(player, "sleep\n", 10ms) }
  var screens = Map<Text, Text>()
  simulate(only: [], () => {
    sim.set_max_delay(5ms)
    for (player, lines) in batches {
      reply = write_bytes(player, "{lines}\n", 100ms)
      screens.get_or_insert(player, "").add(reply.bytes().utf8_lossy())
    }

    _ = tasks.sleep(4s)
  })

  set_disk_fault(:ok)
  wait(4s)
  for player in villagers { screens.get_or_insert(player, "").add(receive(player)) }
  screens
}
