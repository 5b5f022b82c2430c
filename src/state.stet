// What's saved: the village, with its conversation and today's field.
import random
import server/rules
import server/saved_state
import server/store
import ./village { Village }

// There's no village until the first start, because its first rule is chosen at random.
pub type State { village: Village? = none }

pub State is store.Tables

pub State is saved_state.Stored {
  // The rules are claims on Village and Conversation, so there's nothing left to check here.
  fn rules(_before: State, _after: State, edit _tx: saved_state.Tx) {}
}

pub const database = saved_state.Database<State>.new()

pub fn fresh_rng() -> random.Rng { random.new(Random.bytes(8).load_le64(0)) }

pub fn found_village_if_new() {
  if database.state().village is not none { return }
  database.change(rules.no_caller(), (state, _) => {
    var rng = fresh_rng()
    state.village = Village(edit rng)
  })
}

pub fn current() -> Village {
  database.state().village else panic("main founds the village")
}

// Returns once the change is on disk.
pub fn change<T: Copy + Owned, E: Copy + Owned>(
  apply: pure fn(edit Village) -> T fails E uses nothing,
) -> T {
  database.change(rules.no_caller(), (state, _) => {
    edit village = state.village else panic("main founds the village")
    apply(edit village)
  })
}
