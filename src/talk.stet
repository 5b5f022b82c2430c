// Handles one connection: it asks for a name, and then answers commands and passes on news.
import net
import rate_limit { Bucket, BucketLimit }
import shared_state
import tasks
import server/listener
import ./commands
import ./crew { SharedCrew }
import ./nights
import ./protocol
import ./state

const max_line_size = 1_024

// A client that sends lines faster than this is slowed, so that it can't bury the others in news.
const pace = BucketLimit { n: 10, per: 1s, burst: 100 }

pub const options: listener.Options = listener.Options {
  max_connections: 200,
  idle_timeout: 1h,
  shutdown_timeout: 4s,
  files_per_connection: 0,
  memory_per_connection: 512 << 10,
}

// However the connection ends, its Presence is dropped, and that frees the name.
unique type Presence { name: Text } cleanup leave(name)

fn leave(name: Str) {
  shared_state.change(SharedCrew, (everyone, tx) => everyone.leave(edit tx, name))
}

pub fn handle_connection(edit connection: listener.Connection) {
  connection.send("ANSWERING THE CROP CIRCLES\nWhat's your name?\n")
  connection.mark_idle()

  // A bad first line closes the connection, since the client may be speaking some other protocol.
  name = protocol.parse_name(connection.read_line(max_line_size))
    else return connection.send("A name is 1 to {protocol.max_name_size} letters or digits.\n")
  nights.wait_for_dawn()  // Or their welcome would be newer than their first news.
  has_question = state.current().question is not none
  has_joined = shared_state.change(SharedCrew, (everyone, tx) => {
    everyone.join(edit tx, name, Clock.monotonic(), has_question)
  })

  if not has_joined {
    return connection.send("Someone here already has that name.\n")
  }

  presence = Presence { name }
  connection.send("{commands.welcome(name)}\n")
  play(edit connection, presence.name)
}

fn play(edit connection: listener.Connection, name: Str) {
  var allowance = Bucket.full(pace, Clock.monotonic())
  while send_news(edit connection, name) {
    connection.mark_idle()
    line = connection.read_line_or(
      max_line_size,
      crew.news_added.derive_from_text(name),
      () => shared_state.read(SharedCrew, everyone => everyone.has_news_for(name)),
    ) else continue
    connection.flush()  // Earlier replies shouldn't be held back by the waits below.
    while allowance.try_take(pace, Clock.monotonic()) is :wait(delay) {
      if tasks.sleep(delay) is not :woke { return }
    }

    if line.trim().is_empty() { continue }

    command = protocol.parse(line) catch mistake {
      connection.send("{mistake}\n")
      continue
    }

    // News that came while the command waited is older than its reply, so that goes first.
    reply = commands.run(name, command)
    if not send_news(edit connection, name) { return }
    if reply is some(text) { connection.send("{text}\n") }
    if command is :quit { return }
  }
}

// Returns false if the player has fallen too far behind to go on.
fn send_news(edit connection: listener.Connection, name: Str) -> Bool {
  outbox = shared_state.change(SharedCrew, (everyone, _) => everyone.take_outbox(name))
  connection.send(outbox.text)
  not outbox.is_last
}

pub fn send_goodbye(socket: net.Conn, reason: listener.EndReason) {
  goodbye = match reason {
    :full => "The field is full. Try again later.\n"
    :idle => "You've been quiet for so long that someone has parked your mower.\n"
    :draining => "The server is stopping.\n"
    :too_long => "That line is too long.\n"
    :stopped(_) | :closed | :aborted => return
  }

  _ = Net.write(socket, goodbye)
}
