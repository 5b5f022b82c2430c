// A scene is a test that runs the real main on a simulated network, disk and clock. This file
// starts the server for those in scenes/, and has the ones about the process itself.
import sim
import tasks
import server/rules
import server/scenarios { checkpoint, move_clock, run_command, send_sigterm }
import server/store
import ./helpers { OpenVillage }
import ./scenes/helpers/players { join, send }
import ./village { Village }

with scenarios

// ## Starting a scene

const listen_flags: List<Text> = ["--listen", "127.0.0.1:8090"]

// Starts from a new village.
pub fn with_server(scenario: fn()) { scenarios.run(main, settings: listen_flags, scenario) }

pub fn with_day_length(length: Str, scenario: fn()) {
  scenarios.run(main, settings: listen_flags + ["--day", length], scenario)
}

// This is saved just as State is, but lets a test start from any game.
data OpenState is store.Tables { village: Village? = none }

OpenState is saved_state.Stored {
  fn rules(_before: OpenState, _after: OpenState, edit _tx: saved_state.Tx) {}
}

pub fn with_game(game: OpenVillage, scenario: fn()) {
  with_save(OpenState { village: game.close() }, scenario)
}

// `game` may have today's layout or an older one.
pub fn with_save<S: saved_state.Stored>(game: S, scenario: fn()) {
  scenarios.run(() => {
    save(game) catch failure { panic("can't save the game: {failure}") }
    main()
  }, settings: listen_flags, scenario)
}

fn save<S: saved_state.Stored>(game: S) {
  if Env.get("HAS_CRASHED") is not none { return }  // The game goes on from where it was.
  saves = saved_state.Database<S>.new()
  with saved_state.Store = saves.open_in("data") {
    saves.change(rules.no_caller(), (saved, _) => saved = game)
    saves.close()
  }
}

// ## The process

test "the server doesn't start with a day of under a second or over 24 hours" {
  scenarios.run(main, autostart: false, () => {
    outcome = run_command("{listen_flags.join(" ")} --day {each("500ms", "25h")}")
    expect outcome.exit_code == 2 and outcome.stderr.contains("--day: has to be from 1s to 24h")
  })
}

test "a shutdown doesn't wait for an idle player" {
  with_server(() => {
    join(["ann"])
    since = checkpoint()
    send_sigterm()
    expect since.exit_codes() == [0]
    elapsed_ms = checkpoint().at - since.at
    expect elapsed_ms < 1000
  })
}

// A night begins by drawing a seed, so this stands in for any bug that it might hit.
type PanicsAfter { time: Moment }

PanicsAfter is Random {
  forward below

  fn bytes(self, n: Int) -> List<u8> {
    if Clock.now() > @time { panic("a planted bug") }
    Random.bytes(n)
  }
}

test "a panic in the night loses neither the server nor the field" {
  sim.allow_panics(1)
  scenarios.run(
    () => {
      with Random = PanicsAfter { time: Clock.now() + 1h } { main() }
    },
    settings: listen_flags,
    () => {
      join(["ann"])
      _ = send("ann", "mow a1")
      move_clock(2h)
      expect send("ann", "sleep").contains("trouble saving the night")
      move_clock(-2h)
      expect send("ann", "sleep").contains("Night 1\n")
    },
  )
}
