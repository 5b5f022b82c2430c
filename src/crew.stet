// What the connections share: the roster, the lineup, the outboxes and the day. Each has its rules
// in its own module, and this one keeps them in step. None of it is saved, since a restart ends
// every connection.
import shared_state { SharedState, Tx, Visitor }
import tasks
import ./day { Day }
import ./lineup { Lineup, Request, Turn }
import ./outbox { Outbox, Outboxes }
import ./pattern { Square }
import ./roster { Roster, no_such_player }

pub const turn_came = tasks.Notify.new()
pub const turn_ended = tasks.Notify.new()

pub shared port SharedCrew = SharedState<Crew>

pub type Crew {
  pub readonly roster: Roster = Roster(),
  pub readonly lineup: Lineup = Lineup(),
  pub readonly outboxes: Outboxes = Outboxes(),
  pub readonly day: Day,
}

fn Crew.visit_tables(edit self, edit visitor: Visitor) {
  @roster.visit_tables(edit visitor)
  @lineup.visit_tables(edit visitor)
  @outboxes.visit_tables(edit visitor)
}

pub fn new(day_length: Duration) -> SharedState<Crew> {
  shared_state.new(Crew { day: Day(day_length) }, Crew.visit_tables)
}

// ## Coming and going

// Returns false if the name is taken.
pub fn Crew.ask_to_join(edit self, name: Str) -> Bool {
  names = @roster.names() + @lineup.names()
  if names.any(other => other.equals_no_case_ascii(name)) { return false }
  @lineup.add(name, :join)
  true
}

pub fn Crew.join(edit self, edit tx: Tx, name: Str, now: MonotonicTime, has_question: Bool) {
  @tell_everyone(edit tx, "* {name} drives in.")
  @roster.add(name)
  @outboxes.add(name)
  if @day.sky is :paused { @day.begin(edit tx, now, has_question) }
}

pub fn Crew.leave(edit self, edit tx: Tx, name: Str) {
  @lineup.remove(name)
  @call_next(edit tx)
  if not @roster.has(name) { return }

  @roster.remove(name)
  @outboxes.remove(name)
  @day.note_departure()
  @tell_everyone(edit tx, "* {name} goes home.")
  if @day.sky is :night(_) { return }
  @day.pause_if_deserted(edit tx, @roster)
  if @roster.is_everyone_asleep() {
    @tell_everyone(edit tx, "* Everyone here is in bed. Type sleep again to bring the night.")
  }
}

// ## Mowers

pub fn Crew.park(edit self, name: Str, square: Square) { @roster.park(name, square) }

pub fn Crew.wake(edit self, name: Str) { @roster.wake(name) }

// ## Taking turns

pub fn Crew.get_in_line(edit self, edit tx: Tx, name: Str, take request: Request) {
  @lineup.add(name, request)
  tx.wake_all(turn_came.derive_from_text(name))
}

// A player's replies are made no faster than they're sent, unless that could hold up the line.
pub fn Crew.next_turn(self, name: Str) -> Turn? {
  if @lineup.place_of(name) is none and @outboxes.is_backed_up(name) { return none }
  @lineup.turn_of(name)
}

pub fn Crew.end_turn(edit self, edit tx: Tx, name: Str, reply: Text?, is_last: Bool) {
  @outboxes.reply(edit tx, name, reply, is_last)
  @lineup.end_turn(name)
  @call_next(edit tx)
  @day.end_if_all_asleep(edit tx, @roster, @lineup)
}

fn Crew.call_next(self, edit tx: Tx) {
  if @lineup.first_in_line() is some(next) { tx.wake_all(turn_came.derive_from_text(next)) }
  tx.wake_all(turn_ended)
}

// Tells whether the player is owed neither a reply nor a dawn.
pub fn Crew.is_idle(self, name: Str) -> Bool {
  @lineup.backlog_of(name) == 0 and @day.sky is not :night(_)
}

// ## The time of day

pub fn Crew.tick(edit self, edit tx: Tx, now: MonotonicTime) {
  claim never panics except [no_such_player]

  if @day.tick(edit tx, now, @lineup) is some(warning) { @tell_everyone(edit tx, warning) }
}

pub fn Crew.note_new_question(edit self) { @day.note_new_question(@lineup) }

pub fn Crew.sleep(edit self, edit tx: Tx, name: Str, turn: Int) {
  last_turn = @day.note_sleep(turn, was_asleep: @roster.is_asleep(name))
  @roster.put_to_bed(name)
  asleep = @roster.count_sleepers(apart_from: @lineup.drivers_by(last_turn))
  @tell_everyone(edit tx, "* {name} goes to bed ({asleep} of {@roster.size()} asleep).")
}

pub fn Crew.begin_day(edit self, edit tx: Tx, now: MonotonicTime, has_question: Bool) {
  claim never panics except [no_such_player]

  @roster.wake_everyone()
  @day.begin(edit tx, now, has_question)
  @tell_everyone(edit tx, @day.countdown(now))
  @day.pause_if_deserted(edit tx, @roster)
}

// ## News

pub fn Crew.tell_everyone(edit self, edit tx: Tx, news: Str) {
  claim never panics except [no_such_player]

  @outboxes.tell_everyone(edit tx, news)
}

pub fn Crew.tell_others(edit self, edit tx: Tx, name: Str, news: Str) {
  @outboxes.tell_others(edit tx, name, news)
}

pub fn Crew.take_outbox(edit self, edit tx: Tx, name: Str) -> Outbox {
  taken = @outboxes.collect(name)
  if taken.is_backed_up() { tx.wake_all(turn_came.derive_from_text(name)) }
  taken
}
