// The village's side of the game: today's field, and the crop that everyone shares.
import bytes { Bytes }
import random { Rng }
import ./conversation { Conversation, Ending, Visit }
import ./mower { Stroke }
import ./pattern { Pattern, Square }

pub const max_crop = 20
pub const regrowth = 6
const max_history = 20

pub type Village {
  pub readonly conversation: Conversation,
  pub readonly field: Pattern = Pattern {},
  pub readonly crop: Int = max_crop,  // how many squares today's experiment may take
  pub readonly history: List<Ending> = [],
}
  // **Shared crop.** An experiment never takes more than there is, and there's always some.
  claim if @conversation.question is none { @field.size() <= @crop }
  claim regrowth <= @crop <= max_crop

pub Village is Bytes

pub type Refusal = off_field | short_of_crop(needed: Int, left: Int)

pub fn Village.new(edit rng: Rng) -> Village { Village { conversation: Conversation(1, edit rng) } }

// Returns none while there's a question, since an answer may take as much as it needs.
pub fn Village.crop_left(self) -> Int? {
  if @conversation.question is none { @crop - @field.size() } else { none }
}

// Drives a whole route or none of it, and returns where the mower stops.
pub fn Village.drive(edit self, start: Square, route: [Stroke]) -> Square {
  claim if fails { self == old self }

  trip = mower.follow(route, start, @field) else fail Refusal.off_field
  @set_field(trip.field)
  trip.end
}

fn Village.set_field(edit self, field: Pattern) {
  // Any answer can be mown, and so can any experiment that the crop covers.
  claim succeeds == (old @conversation.question is not none or field.size() <= old @crop)
  claim self == if succeeds { Village { ..old self, field } } else { old self }

  needed = field.size() - @field.size()
  if @crop_left() is some(left) and needed > left { fail Refusal.short_of_crop(needed, left) }
  @field = field
}

// Nothing grows back on a night when the visitors stay away, or waiting would give endless crop.
pub fn Village.pass_night(edit self, edit rng: Rng) -> Visit? {
  var conversation = @conversation, history = @history
  visit = try conversation.pass_night(@field, edit rng)

  var crop = if @crop_left() is some(left) { min(left + regrowth, max_crop) } else { @crop }
  if visit.ending is some(ending) {
    history = history.last_items(max_history - 1) + [ending]
    crop = max_crop
  }

  self = Village { conversation, crop, history }
  visit
}
