// The server for Answering the Crop Circles. README.md says how to play.
import cli
import net
import system
import tasks
import server/listener
import server/saved_state
import ./crew { SharedCrew }
import ./state { database }
import ./talk

// Runs one village's barley field, for players with a line-by-line client such as nc.
data Options is cli.Cli {
  listen: net.Address,  // where players connect
  data: cli.File?,      // the folder that the game is saved in (data by default)
}

fn main() {
  system.private_file_modes()  // The saved game has the visitors' secret rule in it.
  options = cli.read<Options>("crop-circles")
  data: Path = options.data?.path() else "data"
  with saved_state.Store = database.open_in(data), SharedCrew = crew.new() {
    state.found_village_if_new()
    database.upkeep().run(() => serve(options.listen))
  }
}

fn serve(address: net.Address) {
  has_listened = listener.serve(
    address.host,
    address.port,
    talk.options,
    port => Console.line("listening on {address.line_with_port(port)}"),
    connection => talk.handle_connection(edit connection),
    talk.send_goodbye,
  )
  if not has_listened { tasks.quit(1) }
}
