// The village's side of the game: today's field, and the crop and the board that everyone shares.
import bytes { Bytes }
import random { Rng }
import ./conversation { Conversation, Ending, Page, Visit, settles }
import ./mower { Stroke }
import ./noticeboard { Board, Pin, Pinning }
import ./operation { Steps, apply_all }
import ./pattern { Pattern, Square }
import ./puzzle { Level }

pub const max_crop = 20
pub const regrowth = 6
pub const max_history = 20

pub type Village {
  pub readonly conversation: Conversation,
  pub readonly field: Pattern = Pattern {},
  pub readonly crop: Int = max_crop,  // how many squares today's experiment may take
  pub readonly history: List<Ending> = [],
  pub readonly board: Board = Board(),
}
  // **Shared crop.** An experiment never takes more than there is, and there's always some.
  claim if @conversation.question is none { @field.size() <= @crop }
  claim regrowth <= @crop <= max_crop

  // The album settles a question only for theories of its level.
  claim every pin in @board.pins { puzzle.suits_level(pin.steps, @conversation.level) }

pub Village is Bytes

// Why the field rules out a route, or putting a question off.
pub type Refusal =
  | off_field
  | short_of_crop(needed: Int, left: Int)
  | too_much_mown(mown: Size, crop: Size)

// All that the players may know. Screens are drawn from this, and never from a Village.
pub data Sight {
  level: Level,
  album: List<Page>,
  question: Pattern?,
  put_off: Pattern?,
  experiments_left: Size,
  field: Pattern,
  crop_left: Int?,
  history: List<Ending>,
  board: Board,
}

pub fn Village.new(edit rng: Rng) -> Village { Village { conversation: Conversation(1, edit rng) } }

// Returns none while there's a question, since an answer may take as much as it needs.
pub fn Village.crop_left(self) -> Int? {
  if @conversation.question is none { @crop - @field.size() } else { none }
}

pub fn Village.sight(self) -> Sight {
  claim never panics

  Sight {
    level: @conversation.level,
    album: @conversation.album,
    question: @conversation.question,
    put_off: @conversation.put_off,
    experiments_left: @conversation.experiments_before_question(),
    field: @field,
    crop_left: @crop_left(),
    history: @history,
    board: @board,
  }
}

// Drives a whole route or none of it, and returns where the mower stops.
pub fn Village.drive(edit self, start: Square, route: [Stroke]) -> Square {
  claim if fails { self == old self }

  // **Enough crop.** A route that stays in the field is refused only if it makes an experiment
  // that's larger than the crop. So an answer never is.
  spec planned = mower.follow(route, start, old @field)
  claim if planned is some(plan) {
    if old @conversation.question is not none or plan.field.size() <= old @crop {
      succeeds and result == plan.end and self == Village { ..old self, field: plan.field }
    } else {
      fails Refusal.short_of_crop(_, _)
    }
  } else {
    fails Refusal.off_field
  }

  // Whatever came before, the village is never stuck: it can mow six squares, or rake some up.
  claim if planned is some(plan) and plan.field.size() <= max(6, (old @field).size()) { succeeds }

  trip = mower.follow(route, start, @field) else fail Refusal.off_field
  @set_field(trip.field)
  trip.end
}

fn Village.set_field(edit self, field: Pattern) {
  // Any answer can be mown, and so can any experiment that the crop covers.
  claim succeeds == (old @conversation.question is not none or field.size() <= old @crop)
  claim self == if succeeds { Village { ..old self, field } } else { old self }

  needed = field.size() - @field.size()
  if @crop_left() is some(left) and needed > left { fail Refusal.short_of_crop(needed, left) }
  @field = field
}

pub fn Village.pin(edit self, steps: Steps, author: Str) -> Pinning {
  @board.pin(steps, author, @conversation.level, @conversation.album)
}

pub fn Village.unpin(edit self, number: Int) -> Pin { @board.unpin(number) }

// Mows and rakes the field into a pinned theory's reply to the question, which costs no crop.
pub fn Village.answer(edit self, number: Int) {
  spec album = old @conversation.album
  spec is_fitting = (old @board).pins.any(pin => pin.number == number and pin.fits(album))
  claim succeeds == (old @conversation.question is not none and is_fitting)
  claim self == if succeeds { Village { ..old self, field: @field } } else { old self }
  claim if succeeds and @conversation.question is some(asked) {
    every pin in @board.pins {
      if pin.number == number { @field == apply_all(pin.steps, asked) }
    }
  }

  claim if succeeds
      and @conversation.question is some(asked)
      and settles(@conversation.level, album, asked, @conversation.reply_to(asked)) {
    @field == @conversation.reply_to(asked)
  }

  @field = @board.answer(number, @conversation.question, @conversation.album)
}

// What's mown becomes today's experiment, so the crop has to cover it.
pub fn Village.put_question_off(edit self) {
  spec before = old @conversation
  claim succeeds
    == (before.question is not none
      and before.album.size < 29
      and before.put_off is none
      and (old @field).size() <= old @crop)
  claim self
    == if succeeds { Village { ..old self, conversation: @conversation } } else { old self }
  claim if succeeds {
    @conversation.question is none
      and @conversation.put_off == before.question
      and @conversation.experiments_before_question() == 1
  }

  // **Never a miss.** It costs no night, and shows no answer.
  claim @conversation.album == before.album
    and @conversation.level == before.level
    and @conversation.secret_rule() == before.secret_rule()

  var conversation = @conversation
  conversation.put_question_off()
  if @field.size() > @crop { fail Refusal.too_much_mown(@field.size(), @crop) }
  @conversation = conversation
}

// Nothing grows back on a night when the visitors stay away, or waiting would give endless crop.
pub fn Village.pass_night(edit self, edit rng: Rng) -> Visit? {
  claim never panics

  spec before = old @conversation
  claim (result is none) == (before.question is none and (old @field).is_empty())
  claim if result is none { self == old self } else { @field == Pattern {} }

  // **The field is what counts.** It's what the visitors reply to, or what they judge.
  claim if result is some(seen) {
    seen.night == before.album.size + 1
      and seen.page.pattern == (before.question else old @field)
      and seen.page.reply == before.reply_to(seen.page.pattern)
      and seen.page.attempt == if before.question is none { none } else { some(old @field) }
  }

  spec is_right = before.question is some(asked) and old @field == before.reply_to(asked)
  claim @conversation.level == if is_right { min(before.level + 1, 7) } else { before.level }
  claim (result?.ending is not none)
    == (is_right or (result is not none and before.album.size == 29))

  // **What's shown is what's kept,** in the album or, at an ending, in the history.
  claim if result is some(seen) and seen.ending is none {
    @conversation.secret_rule() == before.secret_rule()
      and @conversation.album == before.album + [seen.page]
      and @history == old @history
  }

  claim if result?.ending is some(end) {
    end.rule == before.secret_rule()
      and end.level == before.level
      and end.was_won == is_right
      and @history == (old @history).last_items(19) + [end]
      and @conversation.is_fresh()
  }

  claim if result?.ending is some(end) {
    puzzle.replies_differ(@conversation.secret_rule(), end.rule)
  }

  // **The album settles a new question,** except on day 30.
  claim if result is some(seen) and seen.night < 29 and @conversation.question is some(next) {
    settles(@conversation.level, @conversation.album, next, @conversation.reply_to(next))
  }

  // **Regrowth.** An experiment is paid for, and an answer isn't.
  claim if result is some(seen) {
    @crop
      == if seen.ending is not none {
        20
      } else if before.question is none {
        min(old @crop - (old @field).size() + 6, 20)
      } else {
        old @crop
      }
  }

  var conversation = @conversation, history = @history, board = @board
  visit = try conversation.pass_night(@field, edit rng)

  var crop = if @crop_left() is some(left) { min(left + regrowth, max_crop) } else { @crop }
  if visit.ending is some(ending) {
    history = history.last_items(max_history - 1) + [ending]
    crop = max_crop
    board = Board()
  }

  self = Village { conversation, crop, history, board }
  visit
}

// ## Proofs about the board
// Nothing calls this code.

// The rule itself is never ruled out, so it never makes way, and `answer` never turns it down.
pub proof fn the_rule_always_fits(village: Village, pin: Pin) {
  require pin.steps == village.conversation.secret_rule()

  claim pin.fits(village.sight().album)
}

// Returns whether we win. It fails if the answer is refused.
pub fn a_settled_answer_wins(edit village: Village, number: Int, edit rng: Rng) -> Bool {
  spec before = old village.conversation
  claim if succeeds
      and before.question is some(asked)
      and settles(before.level, before.album, asked, before.reply_to(asked)) {
    result
  }

  village.answer(number)
  village.pass_night(edit rng)?.ending?.was_won == true
}

// Given the same random numbers, two villages that differ only in their boards have the same night.
pub fn the_visitors_ignore_the_board(edit one: Village, edit other: Village, rng: Rng) -> Bool
    fails nothing {
  claim result

  if not differ_only_in_board(one, other) { return true }
  var first_rng = copy rng, second_rng = copy rng
  first = one.pass_night(edit first_rng)
  second = other.pass_night(edit second_rng)
  first == second and differ_only_in_board(one, other)
}

fn differ_only_in_board(one: Village, other: Village) -> Bool {
  one.conversation == other.conversation
    and one.field == other.field
    and one.crop == other.crop
    and one.history == other.history
}
