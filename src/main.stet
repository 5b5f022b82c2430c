// The server for Answering the Crop Circles. README.md says how to play.
import cli
import net
import tasks
import server/listener
import ./crew { SharedCrew }
import ./talk

// Runs one village's barley field, for players with a line-by-line client such as nc.
data Options is cli.Cli {
  listen: net.Address,  // where players connect
}

fn main() {
  options = cli.read<Options>("crop-circles")
  with SharedCrew = crew.new() { serve(options.listen) }
}

fn serve(address: net.Address) {
  has_listened = listener.serve(
    address.host,
    address.port,
    talk.options,
    port => Console.line("listening on {address.line_with_port(port)}"),
    connection => talk.handle_connection(edit connection),
    talk.send_goodbye,
  )
  if not has_listened { tasks.quit(1) }
}
