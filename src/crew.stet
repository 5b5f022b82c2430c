// The players who are in the field now, the news that each has yet to be sent, and their time of
// day. None of this is saved, since a restart ends every connection.
import shared_state { SharedState, Table, Tx, Visitor }
import tasks
import ./pattern { Square }

const max_outbox_size = 256 << 10  // A player who falls further behind than this is disconnected.
pub const news_added = tasks.Notify.new()
pub const sky_changed = tasks.Notify.new()
pub const turn_ended = tasks.Notify.new()

// What a player has yet to be sent. If `is_last` is set, their connection ends after that.
pub data Outbox { text: Text = "", is_last: Bool = false }

data Player { mower: Square = pattern.center, is_asleep: Bool = false, outbox: Outbox = Outbox {} }

// `answer` and `later` count as routes. A notice is a pin or an unpin, which wakes nobody.
pub type Job = route | notice

data Turn { name: Text, job: Job }

pub type Sky =
  | paused  // Nobody is in the field.
  | day(until: MonotonicTime)
  | evening(until: MonotonicTime)  // The players have been warned.
  | night  // This lasts only while the last turns and the visit are being saved.

pub shared port SharedCrew = SharedState<Crew>

pub type Crew {
  players: Table<Text, Player> = Table(),
  turns: List<Turn> = [],  // The first one is being saved, and the rest are in line.
  day_length: Duration,
  is_night_wanted: Bool = false,  // Someone has gone to bed since a player last left.
  pub readonly sky: Sky = :paused,
}

fn Crew.visit_tables(edit self, edit visitor: Visitor) { @players.visit(edit visitor) }

// A panic in the background task would stop the server, so this is the only one that its calls are
// allowed. The prover can't tell that a table has each of the keys that it has just listed.
fn no_such_player() -> never { panic("the name came from the table") }

pub fn new(day_length: Duration) -> SharedState<Crew> {
  shared_state.new(Crew { day_length }, Crew.visit_tables)
}

// ## Coming and going

// Returns false if the name is taken.
pub fn Crew.join(
  edit self,
  edit tx: Tx,
  name: Str,
  now: MonotonicTime,
  has_question: Bool,
) -> Bool {
  if @players.any((other, _) => other.equals_no_case_ascii(name)) { return false }
  @tell_everyone(edit tx, "* {name} drives in.")
  @players.put(name, Player {})
  if @sky is :paused { @start_clock(edit tx, now, has_question) }
  true
}

pub fn Crew.leave(edit self, edit tx: Tx, name: Str) {
  @players.remove(name)
  @turns.retain(turn => turn.name != name)
  @is_night_wanted = false
  tx.wake_all(turn_ended)
  @tell_everyone(edit tx, "* {name} goes home.")
  if @sky is :night { return }
  @pause_if_deserted(edit tx)

  // Leaving doesn't end the day, or a dropped connection or a shutdown could hand in half an
  // answer.
  if @is_everyone_asleep() {
    @tell_everyone(edit tx, "* Everyone here is in bed. Type sleep again to bring the night.")
  }
}

// ## Mowers

pub fn Crew.mower_of(self, name: Str) -> Square { @players.at(name).mower }

pub fn Crew.mowers(self) -> List<Square> { @players.keys().map(name => @mower_of(name)) }

pub fn Crew.roll_call(self) -> Text {
  lines = @players.keys().sorted().map(name => {
    player = @players.at(name)
    "{name} is {if player.is_asleep { "in bed" } else { "at {player.mower}" }}."
  })

  lines.join("\n")
}

// ## Taking turns to change the village

pub fn Crew.get_in_line(edit self, name: Str, job: Job) { @turns.push(Turn { name, job }) }

pub fn Crew.is_first_in_line(self, name: Str) -> Bool { @turns.first()?.name == name }

// `end` is where the mower stopped. If no route was driven, it's none, and a sleeper stays in bed.
pub fn Crew.end_turn(edit self, edit tx: Tx, name: Str, end: Square?) {
  @turns.retain(turn => turn.name != name)
  if end is some(square) {
    edit player = @players.at_to_edit(name)
    player.mower = square
    player.is_asleep = false
  }

  tx.wake_all(turn_ended)
  @bring_night_if_all_asleep(edit tx)
}

pub fn Crew.is_anyone_in_line(self) -> Bool { not @turns.is_empty() }

fn Crew.drivers(self) -> List<Text> {
  @turns.filter(turn => turn.job is :route).map(turn => turn.name)
}

// ## The time of day

fn Crew.start_clock(edit self, edit tx: Tx, now: MonotonicTime, has_question: Bool) {
  allowed = if has_question { @day_length * 2 } else { @day_length }
  @set_sky(edit tx, :day(now + allowed))
}

fn Crew.evening_length(self) -> Duration { @day_length / 5 }

fn Crew.set_sky(edit self, edit tx: Tx, sky: Sky) {
  @sky = sky
  tx.wake_all(sky_changed)
}

fn Crew.time_left(self, now: MonotonicTime) -> Duration {
  match @sky {
    :paused => forever
    :day(until) | :evening(until) => max(until - now, 0s)
    :night => 0s
  }
}

pub fn Crew.countdown(self, now: MonotonicTime) -> Text {
  seconds = @time_left(now).ms().ceil_div(1_000)
  "The visitors come in {seconds / 60}:{(seconds % 60).zero_pad(2)}."
}

pub fn Crew.time_to_next_tick(self, now: MonotonicTime) -> Duration {
  match @sky {
    :paused => forever
    :day(_) => max(@time_left(now) - @evening_length(), 0s)
    :evening(_) | :night => @time_left(now)
  }
}

pub fn Crew.tick(edit self, edit tx: Tx, now: MonotonicTime) {
  claim never panics except [no_such_player]

  if @time_to_next_tick(now) > 0s { return }
  match @sky {
    :day(until) => {
      @set_sky(edit tx, :evening(until))
      @tell_everyone(edit tx, "* Lights are gathering over the hill. {@countdown(now)}")
    }
    :evening(_) => @set_sky(edit tx, :night)
    :paused | :night => {}
  }
}

pub fn Crew.sleep(edit self, edit tx: Tx, name: Str) {
  @players.at_to_edit(name).is_asleep = true
  @is_night_wanted = true
  drivers = @drivers()
  asleep = @players.count((other, player) => player.is_asleep and not drivers.has(other))
  @tell_everyone(edit tx, "* {name} goes to bed ({asleep} of {@players.size()} asleep).")
  @bring_night_if_all_asleep(edit tx)
}

// A sleeper whose route is being saved may be about to wake, so that has to end first.
fn Crew.bring_night_if_all_asleep(edit self, edit tx: Tx) {
  if @is_night_wanted and @is_everyone_asleep() and @drivers().is_empty() {
    @set_sky(edit tx, :night)
  }
}

fn Crew.is_everyone_asleep(self) -> Bool { not @players.any((_, player) => not player.is_asleep) }

fn Crew.pause_if_deserted(edit self, edit tx: Tx) {
  if @players.is_empty() { @set_sky(edit tx, :paused) }
}

pub fn Crew.begin_day(edit self, edit tx: Tx, now: MonotonicTime, has_question: Bool) {
  claim never panics except [no_such_player]

  for name in @players.keys() {
    edit player = @players.get_to_edit(name) else no_such_player()
    player.is_asleep = false
  }

  @start_clock(edit tx, now, has_question)
  @tell_everyone(edit tx, @countdown(now))
  @pause_if_deserted(edit tx)
}

// ## News

pub fn Crew.tell_everyone(edit self, edit tx: Tx, news: Str) {
  claim never panics except [no_such_player]

  for name in @players.keys() { @tell(edit tx, name, news) }
}

pub fn Crew.tell_others(edit self, edit tx: Tx, name: Str, news: Str) {
  for other in @players.keys() {
    if other != name { @tell(edit tx, other, news) }
  }
}

fn Crew.tell(edit self, edit tx: Tx, name: Str, news: Str) {
  edit player = @players.get_to_edit(name) else no_such_player()
  edit outbox = player.outbox
  if outbox.is_last { return }
  outbox.is_last = outbox.text.size + news.size > max_outbox_size
  outbox.text.add(if outbox.is_last { "You fell too far behind.\n" } else { "{news}\n" })
  tx.wake_all(news_added.derive_from_text(name))
}

pub fn Crew.has_news_for(self, name: Str) -> Bool { not @players.at(name).outbox.text.is_empty() }

pub fn Crew.take_outbox(edit self, name: Str) -> Outbox {
  replace(edit @players.at_to_edit(name).outbox, Outbox {})
}
