// The players who are in the field now, what each has sent and has yet to be sent, and their time
// of day. None of this is saved, since a restart ends every connection.
import shared_state { SharedState, Tx, Visitor }
import tasks
import ./lineup { Lineup, Request, Turn }
import ./outbox { Outbox, Outboxes }
import ./pattern { Square }
import ./roster { Roster, no_such_player }

pub const sky_changed = tasks.Notify.new()
pub const turn_came = tasks.Notify.new()
pub const turn_ended = tasks.Notify.new()

pub type Sky =
  | paused  // Nobody is in the field.
  | day(until: MonotonicTime)
  | evening(until: MonotonicTime)  // The players have been warned.
  | night(last_turn: Int)  // This lasts only while the day's turns and the visit are being saved.

pub shared port SharedCrew = SharedState<Crew>

pub type Crew {
  pub readonly roster: Roster = Roster(),
  pub readonly lineup: Lineup = Lineup(),
  pub readonly outboxes: Outboxes = Outboxes(),
  day_length: Duration,
  bedtime: Int? = none,  // the latest turn to put someone to bed, since dawn or since a player left
  last_turn_before_question: Int = 0,
  pub readonly sky: Sky = :paused,
}

fn Crew.visit_tables(edit self, edit visitor: Visitor) {
  @roster.visit_tables(edit visitor)
  @lineup.visit_tables(edit visitor)
  @outboxes.visit_tables(edit visitor)
}

pub fn new(day_length: Duration) -> SharedState<Crew> {
  shared_state.new(Crew { day_length }, Crew.visit_tables)
}

// ## Coming and going

// Returns false if the name is taken.
pub fn Crew.ask_to_join(edit self, name: Str) -> Bool {
  names = @roster.names() + @lineup.names()
  if names.any(other => other.equals_no_case_ascii(name)) { return false }
  @lineup.add(name, :join)
  true
}

pub fn Crew.join(edit self, edit tx: Tx, name: Str, now: MonotonicTime, has_question: Bool) {
  @tell_everyone(edit tx, "* {name} drives in.")
  @roster.add(name)
  @outboxes.add(name)
  if @sky is :paused { @start_clock(edit tx, now, has_question) }
}

pub fn Crew.leave(edit self, edit tx: Tx, name: Str) {
  @lineup.remove(name)
  @call_next(edit tx)
  if not @roster.has(name) { return }

  @roster.remove(name)
  @outboxes.remove(name)
  @bedtime = none
  @tell_everyone(edit tx, "* {name} goes home.")
  if @sky is :night(_) { return }
  @pause_if_deserted(edit tx)

  // Leaving doesn't end the day, or a dropped connection or a shutdown could hand in half an
  // answer.
  if @roster.is_everyone_asleep() {
    @tell_everyone(edit tx, "* Everyone here is in bed. Type sleep again to bring the night.")
  }
}

// ## Mowers

pub fn Crew.park(edit self, name: Str, square: Square) { @roster.park(name, square) }

pub fn Crew.wake(edit self, name: Str) { @roster.wake(name) }

// ## Taking turns

pub fn Crew.get_in_line(edit self, edit tx: Tx, name: Str, take request: Request) {
  @lineup.add(name, request)
  tx.wake_all(turn_came.derive_from_text(name))
}

// A player's replies are made no faster than they're sent, unless that could hold up the line.
pub fn Crew.next_turn(self, name: Str) -> Turn? {
  if @lineup.place_of(name) is none and @outboxes.is_backed_up(name) { return none }
  @lineup.turn_of(name)
}

pub fn Crew.end_turn(edit self, edit tx: Tx, name: Str, reply: Text?, is_last: Bool) {
  @outboxes.reply(edit tx, name, reply, is_last)
  @lineup.end_turn(name)
  @call_next(edit tx)
  @bring_night_if_all_asleep(edit tx)
}

fn Crew.call_next(self, edit tx: Tx) {
  if @lineup.first_in_line() is some(next) { tx.wake_all(turn_came.derive_from_text(next)) }
  tx.wake_all(turn_ended)
}

// The night waits for a player who held a place when it fell, so they mustn't wait for it.
pub fn Crew.must_wait_for_dawn(self, name: Str) -> Bool {
  :night(last_turn) = @sky else return false
  not (@lineup.place_of(name) is some(place) and place <= last_turn)
}

pub fn Crew.is_days_work_done(self) -> Bool {
  @lineup.names().all(name => @must_wait_for_dawn(name))
}

// Tells whether the player is owed neither a reply nor a dawn.
pub fn Crew.is_idle(self, name: Str) -> Bool {
  @lineup.backlog_of(name) == 0 and @sky is not :night(_)
}

// ## The time of day

fn Crew.start_clock(edit self, edit tx: Tx, now: MonotonicTime, has_question: Bool) {
  allowed = if has_question { @day_length * 2 } else { @day_length }
  @set_sky(edit tx, :day(now + allowed))
}

fn Crew.evening_length(self) -> Duration { @day_length / 5 }

fn Crew.set_sky(edit self, edit tx: Tx, sky: Sky) {
  @sky = sky
  tx.wake_all(sky_changed)
}

fn Crew.time_left(self, now: MonotonicTime) -> Duration {
  match @sky {
    :paused => forever
    :day(until) | :evening(until) => max(until - now, 0s)
    :night(_) => 0s
  }
}

pub fn Crew.countdown(self, now: MonotonicTime) -> Text {
  seconds = @time_left(now).ms().ceil_div(1_000)
  "The visitors come in {seconds / 60}:{(seconds % 60).zero_pad(2)}."
}

pub fn Crew.time_to_next_tick(self, now: MonotonicTime) -> Duration {
  match @sky {
    :paused => forever
    :day(_) => max(@time_left(now) - @evening_length(), 0s)
    :evening(_) | :night(_) => @time_left(now)
  }
}

pub fn Crew.tick(edit self, edit tx: Tx, now: MonotonicTime) {
  claim never panics except [no_such_player]

  if @time_to_next_tick(now) > 0s { return }
  match @sky {
    :day(until) => {
      @set_sky(edit tx, :evening(until))
      @tell_everyone(edit tx, "* Lights are gathering over the hill. {@countdown(now)}")
    }
    :evening(_) => @set_sky(edit tx, :night(@lineup.last_number))
    :paused | :night(_) => {}
  }
}

pub fn Crew.note_new_question(edit self) { @last_turn_before_question = @lineup.last_number }

pub fn Crew.arrived_before_question(self, turn: Int) -> Bool { turn <= @last_turn_before_question }

pub fn Crew.sleep(edit self, edit tx: Tx, name: Str, turn: Int) {
  was_asleep = @roster.is_asleep(name)
  @roster.put_to_bed(name)
  var bedtime = @bedtime else turn
  if not was_asleep { bedtime = max(bedtime, turn) }
  @bedtime = bedtime

  drivers = @lineup.drivers_by(bedtime)
  asleep = @roster.count_sleepers(apart_from: drivers)
  @tell_everyone(edit tx, "* {name} goes to bed ({asleep} of {@roster.size()} asleep).")
}

// A sleeper whose route arrived before the last `sleep` may be about to wake, so that has to end
// first. If the clock has brought the night already, they can still make it fall sooner.
fn Crew.bring_night_if_all_asleep(edit self, edit tx: Tx) {
  bedtime = @bedtime else return
  if @sky is :night(last_turn) and last_turn <= bedtime { return }
  if @roster.is_everyone_asleep() and @lineup.drivers_by(bedtime).is_empty() {
    @set_sky(edit tx, :night(bedtime))
  }
}

fn Crew.pause_if_deserted(edit self, edit tx: Tx) {
  if @roster.size() == 0 { @set_sky(edit tx, :paused) }
}

pub fn Crew.begin_day(edit self, edit tx: Tx, now: MonotonicTime, has_question: Bool) {
  claim never panics except [no_such_player]

  @roster.wake_everyone()
  @bedtime = none
  @start_clock(edit tx, now, has_question)
  @tell_everyone(edit tx, @countdown(now))
  @pause_if_deserted(edit tx)
}

// ## News

pub fn Crew.tell_everyone(edit self, edit tx: Tx, news: Str) {
  claim never panics except [no_such_player]

  @outboxes.tell_everyone(edit tx, news)
}

pub fn Crew.tell_others(edit self, edit tx: Tx, name: Str, news: Str) {
  @outboxes.tell_others(edit tx, name, news)
}

pub fn Crew.take_outbox(edit self, edit tx: Tx, name: Str) -> Outbox {
  taken = @outboxes.collect(name)
  if taken.is_backed_up() { tx.wake_all(turn_came.derive_from_text(name)) }
  taken
}
