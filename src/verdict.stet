// What `try` makes of some steps.
import ./conversation
import ./operation { Steps, apply_all }
import ./pattern { Pattern }
import ./puzzle
import ./theory { fits_page, ruled_out_on }
import ./village { Sight }

pub type Verdict =
  | untested
  | ruled_out(night: Int, guess: Pattern, fitting_nights: Int)  // They reply `guess` that night.
  | unsuited  // They fit the album, but not the level.
  | fits(answer: Pattern?)  // There's an answer only while there's a question.

// This uses only what the players can see, so it gives nothing away.
pub fn judge(steps: Steps, sight: Sight) -> Verdict {
  spec fits_album = not sight.album.is_empty()
    and every shown in sight.album { apply_all(steps, shown.pattern) == shown.reply }
  claim (result is :fits(_)) == (fits_album and puzzle.suits_level(steps, sight.level))
  claim (result is :unsuited) == (fits_album and not puzzle.suits_level(steps, sight.level))

  // Any answer that's drawn to a settled question is the right one.
  claim if result is :fits(answer) and sight.question is some(asked) {
    every right: Pattern {
      if conversation.settles(sight.level, sight.album, asked, right) { answer == right }
    }
  }

  if sight.album.is_empty() { return :untested }
  if ruled_out_on(steps, sight.album) is some(night) {
    guess = apply_all(steps, sight.album[night - 1].pattern)
    return :ruled_out(night, guess, sight.album.count(page => fits_page(steps, page)))
  }

  if not puzzle.suits_level(steps, sight.level) { return :unsuited }
  :fits(sight.question.map(asked => apply_all(steps, asked)))
}
