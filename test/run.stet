// Fills the built server with players, for what a simulation can't show: real sockets and speed.
// The test runner sets PROGRAM and PORT.
import exec
import net
import settings
import tasks

const player_count = 199  // The last of the 200 places is for the player who fills the album.

// Reads until the server has sent `wanted`.
fn wait_for(socket: net.Conn, wanted: Str) {
  var recent = List<u8>()
  while not recent.contains(wanted) {
    more = socket.next() else panic("the server never sent {wanted}")
    recent = concat([recent.last_items(wanted.size), more])
  }
}

// Leaves the album one night short of the conversation's end.
fn fill_album(socket: net.Conn) {
  socket.add("ann\n".bytes)
  for day in 2..=30 {
    socket.add("mow a1\nsleep\n".bytes)
    wait_for(socket, "day {day} of 30")
  }

  socket.add("quit\n".bytes)
  while socket.next() is not none {}
}

fn join(socket: net.Conn, name: Str) {
  socket.add("{name}\n".bytes)
  wait_for(socket, "Welcome")
}

// Sends the costliest form of each command, on lines of about the greatest length.
fn play(socket: net.Conn) {
  route = "mow{" a1 i1".repeat(170)}"
  theory = " box".repeat(255)
  socket.add("pin{theory}\npin mirror\nboard\ntrace 1 29\nanswer 1\nlater\nunpin 1\n".bytes)
  socket.add("{route}\ntry{theory}\nsay {"x".repeat(1_020)}\nalbum\nwho\nsleep\n".bytes)
  wait_for(socket, "the visitors change the subject")
}

fn main() {
  program = Env.get("PROGRAM") else panic("PROGRAM isn't set")
  port = settings.port("PORT") else panic("PORT isn't set")
  command = exec.any_program(program, ["--listen", "127.0.0.1:{port}"])
  :started(server) = exec.start(command, exec.Start { output: :pipe, error: :inherit })
    else panic("the server didn't start")
  if Exec.stream(server, :output)?.next() is none { panic("the server didn't start") }

  fill_album(net.connect("127.0.0.1", port))

  var sockets = List<net.Conn>()
  for _ in 0..player_count { sockets.push(net.connect("127.0.0.1", port)) }
  _ = tasks.map_index(player_count, index => join(sockets[index], "player{index}"))
  _ = tasks.map_index(player_count, index => play(sockets[index]))
  sockets.clear()

  if exec.stop(server, :term, 10s) is not :exited(0) { panic("the server didn't stop cleanly") }
}
