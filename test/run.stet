// Fills the built server with players, for what a simulation can't show: real sockets and speed.
// The test runner sets PROGRAM and PORT.
import exec
import net
import settings
import tasks

const player_count = 200

// Reads until the server has sent `wanted`.
fn wait_for(socket: net.Conn, wanted: Str) {
  var recent = List<u8>()
  while not recent.contains(wanted) {
    more = socket.next() else panic("the server never sent {wanted}")
    recent = concat([recent.last_items(wanted.size), more])
  }
}

fn play(socket: net.Conn, name: Str) {
  socket.add("{name}\nsay done\n".bytes)
  wait_for(socket, "<{name}> done")
}

fn main() {
  program = Env.get("PROGRAM") else panic("PROGRAM isn't set")
  port = settings.port("PORT") else panic("PORT isn't set")
  command = exec.any_program(program, ["--listen", "127.0.0.1:{port}"])
  :started(server) = exec.start(command, exec.Start { output: :pipe, error: :inherit })
    else panic("the server didn't start")
  if Exec.stream(server, :output)?.next() is none { panic("the server didn't start") }

  var sockets = List<net.Conn>()
  for _ in 0..player_count { sockets.push(net.connect("127.0.0.1", port)) }
  _ = tasks.map_index(player_count, index => play(sockets[index], "player{index}"))
  sockets.clear()

  if exec.stop(server, :term, 10s) is not :exited(0) { panic("the server didn't stop cleanly") }
}
