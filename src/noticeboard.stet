// The theories that the village has pinned up. The board is never given the rule, and it keeps no
// verdicts: they're worked out from the album, so they can't fall behind it.
import bytes { Bytes }
import ./conversation { Page }
import ./operation { Steps, apply_all }
import ./pattern { Pattern }
import ./puzzle { Level }
import ./theory { ruled_out_on }

pub const max_pins = 8

pub data Pin { number: Int, steps: Steps, author: Text }

pub type Board {
  pub readonly pins: List<Pin> = [],
  pub readonly last_number: Int = 0,  // This outlasts its pin, so that it isn't used again.
}
  claim @pins.size <= max_pins
  claim @last_number >= 0 and every pin in @pins { 1 <= pin.number <= @last_number }

  // The pins are in number order, and no two have the same steps.
  // allow(slow-guard): a board has at most eight pins.
  claim every at, pin in @pins {
    every earlier in @pins[..at] { earlier.number < pin.number and earlier.steps != pin.steps }
  }

pub Board is Bytes

pub type Refusal =
  | unsuited_to(Level)
  | already_pinned(number: Int)
  | full
  | not_pinned(number: Int)
  | no_question
  | ruled_out(number: Int, night: Int)

pub fn Board.new() -> Board { Board {} }

// ## Reading

pub fn Board.get(self, number: Int) -> read Pin? { @pins.first_where(pin => pin.number == number) }

pub fn Pin.fits(self, album: [Page]) -> Bool { ruled_out_on(@steps, album) is none }

pub fn Board.fitting(self, album: [Page]) -> List<Pin> { @pins.filter(pin => pin.fits(album)) }

// Groups the pins by their reply to `field`. The groups, and the pins in each, keep their order.
pub fn group_by_reply(pins: [Pin], field: Pattern) -> List<List<Pin>> {
  pins.group_by(pin => apply_all(pin.steps, field)).values()
}

// Returns a fitting theory's reply to the question.
pub fn Board.answer(self, number: Int, question: Pattern?, album: [Page]) -> Pattern {
  asked = question else fail Refusal.no_question
  pin = @get(number) else fail Refusal.not_pinned(number)
  if ruled_out_on(pin.steps, album) is some(night) { fail Refusal.ruled_out(number, night) }
  apply_all(pin.steps, asked)
}

// ## Pinning

// `displaced` made way for the new pin.
pub data Pinning { added: Pin, displaced: Pin? }

pub fn Board.pin(edit self, steps: Steps, author: Str, level: Level, album: [Page]) -> Pinning {
  spec before = old @pins
  spec has_room = before.size < 8 or before.any(pin => not pin.fits(album))
  claim succeeds
    == (puzzle.suits_level(steps, level) and has_room and before.all(pin => pin.steps != steps))
  claim if fails { self == old self }
  claim if succeeds {
    result.added == Pin { number: @last_number, steps, author }
      and @last_number == old @last_number + 1
      and @pins.last() == result.added
  }

  claim every pin in @pins { before.has(pin) or pin.number > old @last_number }

  // No theory is lost without our hearing of it, and never one that fits.
  claim if succeeds {
    every pin in before { @pins.has(pin) or result.displaced == pin }
  }

  claim if succeeds and result.displaced is some(lost) {
    before.size == 8
      and not lost.fits(album)
      and every pin in before { pin.number >= lost.number or pin.fits(album) }
  }

  if not puzzle.suits_level(steps, level) { fail Refusal.unsuited_to(level) }
  if @pins.first_where(pin => pin.steps == steps) is some(same) {
    fail Refusal.already_pinned(same.number)
  }

  var displaced: Pin? = none
  if @pins.size == max_pins {
    at = @pins.find_where(pin => not pin.fits(album)) else fail Refusal.full
    displaced = @pins.remove(at)
  }

  @last_number += 1
  added = Pin { number: @last_number, steps, author }
  @pins.push(added)
  Pinning { added, displaced }
}

pub fn Board.unpin(edit self, number: Int) -> Pin {
  claim succeeds == (old @pins).any(pin => pin.number == number)
  claim if fails { self == old self }
  claim @last_number == old @last_number and every pin in @pins { (old @pins).has(pin) }
  claim every pin in old @pins { @pins.has(pin) == (pin.number != number) }

  @pins.remove(@position_of(number))
}

fn Board.position_of(self, number: Int) -> Int {
  @pins.find_where(pin => pin.number == number) else fail Refusal.not_pinned(number)
}

// ## A check on a saved change

// Tells whether each number that `older` had given out is either retired or on the same pin.
pub fn Board.follows(self, older: Board) -> Bool {
  @last_number >= older.last_number
    and @pins.all(pin => pin.number > older.last_number or older.pins.has(pin))
}
