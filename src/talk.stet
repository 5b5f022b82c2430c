// Handles one connection: it asks for a name, and then puts its lines in the lineup and sends what
// comes to its outbox.
import net
import rate_limit { Bucket, BucketLimit }
import shared_state
import tasks
import server/listener
import ./commands
import ./crew { SharedCrew }
import ./lineup { Request }
import ./outbox { Outbox }
import ./protocol

const max_line_size = 1_024

// A client that sends lines faster than this is slowed, so that it can't bury the others in news.
const pace = BucketLimit { n: 10, per: 1s, burst: 100 }

// Lines can come faster than they're saved, so reading stops while this many are waiting.
const max_backlog = 200

pub const options: listener.Options = listener.Options {
  max_connections: 200,
  idle_timeout: 1h,
  shutdown_timeout: 4s,
  files_per_connection: 0,

  // The listener plans by this, but it isn't a limit on an outbox. It covers the news, and unread
  // replies can pass it: they're made without waiting while their player holds a place in line, up
  // to `max_backlog` at a time. README.md warns of that.
  memory_per_connection: 512 << 10,
}

// However the connection ends, its Presence is dropped, and that frees the name.
unique type Presence { name: Text } cleanup leave(name)

fn leave(name: Str) {
  shared_state.change(SharedCrew, (everyone, tx) => everyone.leave(edit tx, name))
}

pub fn handle_connection(edit connection: listener.Connection) {
  connection.send("ANSWERING THE CROP CIRCLES\nWhat's your name?\n")
  connection.mark_idle()

  // A bad first line closes the connection, since the client may be speaking some other protocol.
  name = protocol.parse_name(connection.read_line(max_line_size))
    else return connection.send("A name is 1 to {protocol.max_name_size} letters or digits.\n")
  if not shared_state.change(SharedCrew, (everyone, _) => everyone.ask_to_join(name)) {
    return connection.send("Someone here already has that name.\n")
  }

  // Lines are carried out in a task of their own, so that the next can arrive while one waits.
  presence = Presence { name }
  (ending, _) =
    tasks.all(() => relay(edit connection, presence.name), () => commands.take_turns(presence.name))
  if ending is some(reason) { fail reason }
}

// However the input ends, the lines that have arrived are carried out. So this returns its failure,
// which would otherwise cancel one between its save and its news.
fn relay(edit connection: listener.Connection, name: Str) -> listener.EndReason? {
  var ending: listener.EndReason? = none
  listen(edit connection, name) catch reason { ending = reason }
  get_in_line(name, :hang_up)

  // The outbox is emptied even if it can't be sent, or the turns that are left would wait for that.
  while wait_for_output(name, forever) {
    output = take_outbox(name)
    send_now(edit connection, output.text) catch reason { ending = reason }
    if output.is_last { break }
  }

  connection.mark_idle()
  ending
}

fn listen(edit connection: listener.Connection, name: Str) {
  var allowance = Bucket.full(pace, Clock.monotonic())
  while next_line(edit connection, name) is some(line) {
    while delay_before_line(edit allowance, name) is some(delay) {
      if not send_outbox(edit connection, name) or not wait_for_output(name, delay) { return }
    }

    if line.trim().is_empty() { continue }

    request = Request.command(protocol.parse(line)) catch mistake { Request.mistake(mistake) }
    get_in_line(name, request)
    if request is :command(:quit) { return }
  }
}

// Returns none if a line may be let through now, and counts it.
fn delay_before_line(edit allowance: Bucket, name: Str) -> Duration? {
  backlog = shared_state.read(SharedCrew, everyone => everyone.lineup.backlog_of(name))
  if backlog >= max_backlog { return pace.per / pace.n }
  if allowance.try_take(pace, Clock.monotonic()) is :wait(delay) { delay } else { none }
}

fn get_in_line(name: Str, request: Request) {
  shared_state.change(SharedCrew, (everyone, tx) => everyone.get_in_line(edit tx, name, request))
}

// Sends the outbox while it waits. Returns none if the player has fallen too far behind to go on.
fn next_line(edit connection: listener.Connection, name: Str) -> List<u8>? {
  // Lines that came together are taken together, where `read_line_or` would let others between
  // them.
  if connection.buffered().has('\n') { return connection.read_line(max_line_size) }

  while send_outbox(edit connection, name) {
    was_idle = is_idle(name)
    if was_idle { connection.mark_idle() }
    return connection.read_line_or(
      max_line_size,
      outbox.changed.derive_from_text(name),
      () => has_output(name) or (not was_idle and is_idle(name)),
    ) else continue
  }

  none
}

fn is_idle(name: Str) -> Bool {
  shared_state.read(SharedCrew, everyone => everyone.is_idle(name))
}

fn has_output(name: Str) -> Bool {
  shared_state.read(SharedCrew, everyone => everyone.outboxes.has_output_for(name))
}

// Returns false if the task is canceled.
fn wait_for_output(name: Str, timeout: Duration) -> Bool {
  _ = outbox.changed.derive_from_text(name).wait_until(timeout, () => has_output(name))
  not tasks.is_canceled()
}

// Returns false once the player has been sent their last output.
fn send_outbox(edit connection: listener.Connection, name: Str) -> Bool {
  output = take_outbox(name)
  send_now(edit connection, output.text)
  not output.is_last
}

fn take_outbox(name: Str) -> Outbox {
  shared_state.change(SharedCrew, (everyone, tx) => everyone.take_outbox(edit tx, name))
}

fn send_now(edit connection: listener.Connection, text: Str) {
  connection.send(text)
  connection.flush()
}

pub fn send_goodbye(socket: net.Conn, reason: listener.EndReason) {
  goodbye = match reason {
    :full => "The field is full. Try again later.\n"
    :idle => "You've been quiet for so long that someone has parked your mower.\n"
    :draining => "The server is stopping.\n"
    :too_long => "That line is too long.\n"
    :stopped(_) | :closed | :aborted => return
  }

  _ = Net.write(socket, goodbye)
}
