// What's saved: the village, with its conversation, its board and today's field.
import random
import server/rules
import server/saved_state
import server/store
import ./conversation { Visit }
import ./mower { Stroke }
import ./noticeboard { Board, Pin, Pinning }
import ./operation { Steps }
import ./pattern { Pattern, Square }
import ./secrecy
import ./village { Sight, Village }

// There's no village until the first start, because its first rule is chosen at random.
pub type State { village: Village? = none }

pub State is store.Tables

pub State is saved_state.Stored {
  // The claims on Village and Conversation hold of each saved value. These rules are about how one
  // value leads to the next, and cover any change that's added later.
  fn rules(before: State, after: State, edit tx: saved_state.Tx) {
    is_lawful = match (before.village, after.village) {
      (none, none) => true
      (none, some(first)) => is_founding(first)
      (some(older), some(newer)) =>
        is_days_work(older, newer) or puts_question_off(older, newer) or is_night(older, newer)
      (some(_), none) => false
    }

    kept = tx.keeps_rule(
      "a change is the founding, a day's work, a question put off or one night",
      is_lawful,
    )
    proved require kept
  }
}

fn is_founding(first: Village) -> Bool {
  first.conversation.level == 1
    and first.conversation.is_fresh()
    and first.history.is_empty()
    and first.board == Board()
}

// Nothing changes but the field, or else the board.
fn is_days_work(older: Village, newer: Village) -> Bool {
  newer.conversation == older.conversation
    and newer.crop == older.crop
    and newer.history == older.history
    and (newer.board == older.board
      or (newer.field == older.field and newer.board.follows(older.board)))
}

// Nothing changes but that the question is put off.
fn puts_question_off(older: Village, newer: Village) -> Bool {
  newer.conversation.puts_question_off(older.conversation)
    and newer.field == older.field
    and newer.crop == older.crop
    and newer.history == older.history
    and newer.board == older.board
}

// The field that was saved gets its reply or its verdict, which goes in the album or the history.
fn is_night(older: Village, newer: Village) -> Bool {
  if newer.field != Pattern {} { return false }

  if newer.conversation.continues(older.conversation, older.field) {
    regrown = if older.conversation.question is none {
      older.crop - older.field.size() + village.regrowth
    } else {
      older.crop
    }

    return newer.history == older.history
      and newer.board == older.board
      and newer.crop == min(regrown, village.max_crop)
  }

  ending = newer.history.last() else return false
  newer.conversation.replaces(older.conversation, older.field, ending)
    and newer.history == older.history.last_items(village.max_history - 1) + [ending]
    and newer.crop == village.max_crop
    and newer.board == Board()
}

pub const database = saved_state.Database<State>.new()

fn fresh_rng() -> random.Rng { random.new(Random.bytes(8).load_le64(0)) }

pub fn found_village_if_new() {
  if database.state().village is not none { return }
  database.change(rules.no_caller(), (state, _) => {
    var rng = fresh_rng()
    if state.village is none { state.village = Village(edit rng) }
  })
}

// ## What the rest of the server gets
// A Village holds the secret rule, so none leaves this module. secrecy.stet has the proofs.

pub fn current() -> Sight {
  saved = database.state()
  village = saved.village else panic("main founds the village")
  village.sight()
}

// What a route or an answer did. `mower_stop` is none if it didn't use the mower.
pub data Fieldwork { field_before: Pattern, sight: Sight, mower_stop: Square? }

pub fn drive(start: Square, route: [Stroke]) -> Fieldwork {
  change(village => {
    field_before = village.field
    mower_stop = village.drive(start, route)
    Fieldwork { field_before, sight: village.sight(), mower_stop }
  })
}

pub fn answer(number: Int) -> Fieldwork {
  change(village => {
    field_before = village.field
    village.answer(number)
    Fieldwork { field_before, sight: village.sight(), mower_stop: none }
  })
}

pub fn pin(steps: Steps, author: Str) -> Pinning { change(village => village.pin(steps, author)) }

pub fn unpin(number: Int) -> Pin { change(village => village.unpin(number)) }

pub fn put_question_off() { change(village => village.put_question_off()) }

// Returns the visit, and what there was to see before it and after it.
pub fn pass_night() -> (Visit?, Sight, Sight) {
  fresh = fresh_rng()
  change(village => {
    var rng = copy fresh
    dusk = village.sight()
    visit = village.pass_night(edit rng)
    (visit, dusk, village.sight())
  })
}

// Returns once the change is on disk.
fn change<T: Copy + Owned, E: Copy + Owned>(
  apply: pure fn(edit Village) -> T fails E uses nothing,
) -> T {
  database.change(rules.no_caller(), (state, _) => {
    edit village = state.village else panic("main founds the village")
    apply(edit village)
  })
}
