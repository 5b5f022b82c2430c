// Fills the built server with players, for what a simulation can't show: real sockets and speed.
import net
import tasks
import ./helpers/built_server { ask, read_to_end, with_server }

const player_count = 199  // The last of the 200 places is for the player who fills the album.

// Leaves the album one night short of the conversation's end.
fn fill_album(socket: net.Conn) {
  socket.add("ann\n".bytes)
  for day in 2..=30 { _ = ask(socket, "mow a1\nsleep", "day {day} of 30") }
  socket.add("quit\n".bytes)
  _ = read_to_end(socket)
}

// Sends the costliest form of each command, on lines of about the greatest length.
fn play(socket: net.Conn) {
  route = "mow{" a1 i1".repeat(170)}"
  theory = " box".repeat(255)
  socket.add("pin{theory}\npin mirror\nboard\ntrace 1 29\nanswer 1\nlater\nunpin 1\n".bytes)
  socket.add("{route}\ntry{theory}\nsay {"x".repeat(1_020)}\nalbum\nwho\n".bytes)
  _ = ask(socket, "sleep", "the visitors change the subject")
}

fn main() {
  with_server([], port => {
    fill_album(net.connect("127.0.0.1", port))

    var sockets = List<net.Conn>()
    for _ in 0..player_count { sockets.push(net.connect("127.0.0.1", port)) }
    _ = tasks.map_index(player_count, index => ask(sockets[index], "player{index}", "Welcome"))
    _ = tasks.map_index(player_count, index => play(sockets[index]))
  })
}
