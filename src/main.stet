// The server for Answering the Crop Circles. README.md says how to play.
must only panic explicitly

import cli
import net
import system
import tasks
import server/listener
import server/saved_state
import ./crew { SharedCrew }
import ./nights
import ./state { database }
import ./talk

type DayLength = Duration where 1s <= it <= 24h, "has to be from 1s to 24h"

// Runs one village's barley field, for players with a line-by-line client such as nc.
data Options is cli.Cli {
  listen: net.Address,  // where players connect
  data: cli.File?,      // the folder that the game is saved in (data by default)
  day: DayLength = 5m,  // how long a day lasts, or half of how long a question does
}

fn main() {
  system.private_file_modes()  // The saved game has the visitors' secret rule in it.
  options = cli.read<Options>("crop-circles")
  data: Path = options.data?.path() else "data"
  with saved_state.Store = database.open_in(data) {
    state.found_village_if_new()
    with SharedCrew = crew.new(options.day) { database.upkeep().run(() => serve(options.listen)) }
  }
}

fn serve(address: net.Address) {
  has_listened = listener.serve(
    address.host,
    address.port,
    talk.options,
    port => Console.line("listening on {address.line_with_port(port)}"),
    connection => talk.handle_connection(edit connection),
    talk.send_goodbye,
    background: nights.keep_time,
  )
  if not has_listened { tasks.quit(1) }
}
