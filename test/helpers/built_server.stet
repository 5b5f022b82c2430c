// Runs the built server for a script, and reads what it sends. The test runner sets PROGRAM and
// PORT.
import exec
import net
import settings

pub fn with_server<E>(flags: [Text], play: fn(net.Port) fails E) {
  program = Env.get("PROGRAM") else panic("PROGRAM isn't set")
  port = settings.port("PORT") else panic("PORT isn't set")
  command = exec.any_program(program, ["--listen", "127.0.0.1:{port}"] + flags)
  :started(server) = exec.start(command, exec.Start { output: :pipe, error: :inherit })
    else panic("the server didn't start")
  if Exec.stream(server, :output)?.next() is none { panic("the server didn't start") }

  play(port)
  if exec.stop(server, :term, 10s) is not :exited(0) { panic("the server didn't stop cleanly") }
}

// Sends the lines, and returns what the server sends until that includes `wanted`.
pub fn ask(socket: net.Conn, lines: Str, wanted: Str) -> List<u8> {
  socket.add("{lines}\n".bytes)
  var screens = List<u8>()
  loop {
    more = socket.next() else panic("the server never sent {wanted}")
    screens.extend(more)
    if screens.last_items(wanted.size + more.size).contains(wanted) { return screens }
  }
}

pub fn read_to_end(socket: net.Conn) -> List<u8> {
  var screens = List<u8>()
  while socket.next() is some(more) { screens.extend(more) }
  screens
}
