// The time of day, and when night falls.
//
// It falls when the clock runs out (`tick`), or once everyone is in bed (`end_if_all_asleep`).
// Either way, some turn in the lineup is the day's last. The visitors wait for the turns up to that
// one, and the rest wait for dawn.
import shared_state { Tx }
import tasks
import ./lineup { Lineup }
import ./roster { Roster }

pub const sky_changed = tasks.Notify.new()

pub type Sky =
  | paused  // Nobody is in the field.
  | day(until: MonotonicTime)
  | evening(until: MonotonicTime)  // The players have been warned.
  | night(last_turn: Int)  // This lasts only while the day's turns and the visit are being saved.

pub type Day {
  usual_length: Duration,
  pub readonly sky: Sky = :paused,

  // The number of the latest turn to put someone to bed, since dawn or since a player left.
  last_sleep_turn: Int? = none,
  last_turn_before_question: Int = 0,
}

pub fn Day.new(usual_length: Duration) -> Day { Day { usual_length } }

fn Day.set_sky(edit self, edit tx: Tx, sky: Sky) {
  @sky = sky
  tx.wake_all(sky_changed)
}

// ## The clock

pub fn Day.begin(edit self, edit tx: Tx, now: MonotonicTime, has_question: Bool) {
  length = if has_question { @usual_length * 2 } else { @usual_length }
  @last_sleep_turn = none
  @set_sky(edit tx, :day(now + length))
}

pub fn Day.pause_if_deserted(edit self, edit tx: Tx, roster: Roster) {
  if roster.size() == 0 { @set_sky(edit tx, :paused) }
}

fn Day.evening_length(self) -> Duration { @usual_length / 5 }

fn Day.time_left(self, now: MonotonicTime) -> Duration {
  match @sky {
    :paused => forever
    :day(until) | :evening(until) => max(until - now, 0s)
    :night(_) => 0s
  }
}

pub fn Day.countdown(self, now: MonotonicTime) -> Text {
  seconds = @time_left(now).ms().ceil_div(1_000)
  "The visitors come in {seconds / 60}:{(seconds % 60).zero_pad(2)}."
}

pub fn Day.time_to_next_tick(self, now: MonotonicTime) -> Duration {
  match @sky {
    :paused => forever
    :day(_) => max(@time_left(now) - @evening_length(), 0s)
    :evening(_) | :night(_) => @time_left(now)
  }
}

// ## The two ways that night falls

// Returns the warning for the players, if evening has just come.
pub fn Day.tick(edit self, edit tx: Tx, now: MonotonicTime, lineup: Lineup) -> Text? {
  if @time_to_next_tick(now) > 0s { return none }
  match @sky {
    :day(until) => {
      @set_sky(edit tx, :evening(until))
      return "* Lights are gathering over the hill. {@countdown(now)}"
    }
    :evening(_) => @set_sky(edit tx, :night(lineup.last_number))
    :paused | :night(_) => {}
  }

  none
}

// A sleeper whose route arrived before the last `sleep` may be about to wake, so that has to end
// first. If the clock has brought the night already, they can still make it fall sooner.
pub fn Day.end_if_all_asleep(edit self, edit tx: Tx, roster: Roster, lineup: Lineup) {
  sleep_turn = @last_sleep_turn else return
  if @sky is :night(last_turn) and last_turn <= sleep_turn { return }
  if roster.is_everyone_asleep() and lineup.drivers_by(sleep_turn).is_empty() {
    @set_sky(edit tx, :night(sleep_turn))
  }
}

// Returns the turn that would now be the day's last. A `sleep` from someone who is already in bed
// only counts if it's the first since a player left.
pub fn Day.note_sleep(edit self, turn: Int, was_asleep: Bool) -> Int {
  var latest = @last_sleep_turn else turn
  if not was_asleep { latest = max(latest, turn) }
  @last_sleep_turn = latest
  latest
}

// Leaving doesn't end the day, or a dropped connection or a shutdown could hand in half an answer.
pub fn Day.note_departure(edit self) { @last_sleep_turn = none }

// ## Which day a turn belongs to

// The night waits for a player who held a place when it fell, so they mustn't wait for it.
pub fn Day.must_wait_for_dawn(self, name: Str, lineup: Lineup) -> Bool {
  :night(last_turn) = @sky else return false
  not lineup.has_place_by(name, last_turn)
}

pub fn Day.can_visitors_come(self, lineup: Lineup) -> Bool {
  :night(last_turn) = @sky else return false
  not lineup.names().any(name => lineup.has_place_by(name, last_turn))
}

pub fn Day.note_new_question(edit self, lineup: Lineup) {
  @last_turn_before_question = lineup.last_number
}

pub fn Day.arrived_before_question(self, turn: Int) -> Bool { turn <= @last_turn_before_question }
