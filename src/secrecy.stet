// Proves that what state.stet gives out shows no more of the rule than the album does. Nothing
// calls this code.
import random { Rng }
import ./conversation
import ./mower { Stroke }
import ./noticeboard { Pin, Pinning }
import ./operation { Steps }
import ./pattern { Square }
import ./village { Refusal, Village }

// The two may differ in their rules, and so in the answer to their question. This doesn't call
// `sight`, or a leak there would count as something that players may know.
fn look_alike(one: Village, other: Village) -> Bool {
  one.conversation.level == other.conversation.level
    and one.conversation.album == other.conversation.album
    and one.conversation.question == other.conversation.question
    and one.conversation.experiments_left == other.conversation.experiments_left
    and one.conversation.put_off == other.conversation.put_off
    and one.field == other.field
    and one.crop == other.crop
    and one.history == other.history
    and one.board == other.board
}

pub proof fn looking_shows_no_secret(one: Village, other: Village) {
  require look_alike(one, other)

  claim one.sight() == other.sight()
}

type Outcome = stopped_at(Square) | refused(Refusal)

fn try_route(edit village: Village, start: Square, route: [Stroke]) -> Outcome {
  :stopped_at(village.drive(start, route) catch refusal { return :refused(refusal) })
}

// So nobody can find the answer by mowing and raking until something gives it away.
pub fn driving_shows_no_secret(
  edit one: Village,
  edit other: Village,
  start: Square,
  route: [Stroke],
) -> Bool fails nothing {
  claim result

  if not look_alike(one, other) { return true }
  first = try_route(edit one, start, route)
  second = try_route(edit other, start, route)
  first == second and look_alike(one, other)
}

pub type BoardUse = pin(Steps, author: Text) | unpin(number: Int) | answer(number: Int)

type BoardOutcome = pinned(Pinning) | unpinned(Pin) | answered | refused(noticeboard.Refusal)

fn try_board(edit village: Village, use: BoardUse) -> BoardOutcome {
  {
    match use {
      :pin(steps, author) => BoardOutcome.pinned(village.pin(steps, author))
      :unpin(number) => BoardOutcome.unpinned(village.unpin(number))
      :answer(number) => {
        village.answer(number)
        BoardOutcome.answered
      }
    }
  } catch refusal {
    :refused(refusal)
  }
}

// So a theory that fits is treated the same whether or not it's the rule.
pub fn the_board_shows_no_secret(edit one: Village, edit other: Village, use: BoardUse) -> Bool
    fails nothing {
  claim result

  if not look_alike(one, other) { return true }
  first = try_board(edit one, use)
  second = try_board(edit other, use)
  first == second and look_alike(one, other)
}

type PutOffOutcome = accepted | refused_by_visitors(conversation.Refusal) | refused(Refusal)

fn try_putting_off(edit village: Village) -> PutOffOutcome {
  village.put_question_off() catch refusal {
    match refusal {
      conversation.Refusal(reason) => return :refused_by_visitors(reason)
      Refusal(reason) => return :refused(reason)
    }
  }

  :accepted
}

// So `later` can't tell us whether what's mown is the answer.
pub fn putting_off_shows_no_secret(edit one: Village, edit other: Village) -> Bool fails nothing {
  claim result

  if not look_alike(one, other) { return true }
  first = try_putting_off(edit one)
  second = try_putting_off(edit other)
  first == second and look_alike(one, other)
}

// Until the conversation ends, a night shows only its page and the next question, if there is one.
pub fn a_night_shows_only_its_page(edit one: Village, edit other: Village, edit rng: Rng) -> Bool
    fails nothing {
  claim result

  if not look_alike(one, other) { return true }
  first = one.pass_night(edit rng)
  second = other.pass_night(edit rng)
  if first is none or second is none { return first == second and look_alike(one, other) }
  if first?.page != second?.page or first?.ending is not none { return true }
  first == second
    and (one.conversation.question != other.conversation.question or look_alike(one, other))
}
