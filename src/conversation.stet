// One conversation with the visitors: their secret rule, the album of its nights, and their
// question. The rule leaves this module only when the conversation ends, or to be saved.
import bytes { Bytes }
import random { Rng }
import ./operation { Operation, Steps, applied, apply_all }
import ./pattern { Pattern }
import ./puzzle { Level, top_level }
import ./theory

// The visitors give up after this many nights, so that no village is stuck on one rule forever.
pub const max_nights = 30

const experiments_after_miss = 2
const max_question_tries = 200

// One night in the album. After an experiment, `pattern` is what the village mowed. After a
// question, it's what the visitors asked, and `attempt` is what the village mowed.
pub data Page { pattern: Pattern, reply: Pattern, attempt: Pattern? = none }

fn Page.shows(self, picture: Pattern) -> Bool {
  @pattern == picture or @reply == picture or @attempt == picture
}

pub data Ending { level: Level, rule: Steps, was_won: Bool }

// What happened on a night when the visitors came.
pub data Visit { night: Int, page: Page, ending: Ending? }

pub type Conversation {
  pub readonly level: Level,
  rule: Steps,
  pub readonly album: List<Page> = [],
  pub readonly question: Pattern? = none,
  pub readonly experiments_left: Size,    // before the next question, if the days allow
  pub readonly put_off: Pattern? = none,  // a question, kept until an answer is judged
}
  // **Consistency.** Every reply in the album follows the one rule.
  claim every page in @album { page.reply == apply_all(@rule, page.pattern) }

  // **No giveaways.** The answer to the question is nowhere in the album.
  claim if @question is some(asked) {
    every page in @album {
      page.pattern != apply_all(@rule, asked)
        and page.reply != apply_all(@rule, asked)
        and page.attempt != apply_all(@rule, asked)
    }
  }

  claim @album.size < max_nights

// Saved games have the field under its first name.
pub Conversation is Bytes { put_off as "postponed" }

// Whatever the rule is, the album never shows two replies to one pattern.
pub proof fn album_never_contradicts_itself(conversation: Conversation, first: Page, second: Page) {
  require conversation.album.has(first), conversation.album.has(second)

  claim if first.pattern == second.pattern { first.reply == second.reply }
}

// Only claims can call these two, so they give nothing away.
pub spec fn Conversation.secret_rule(self) -> [Operation] { @rule }
pub spec fn Conversation.reply_to(self, pattern: Pattern) -> Pattern { apply_all(@rule, pattern) }

// Every theory that fits the album gives this answer to the question.
pub spec fn settles(level: Level, album: [Page], question: Pattern, answer: Pattern) -> Bool {
  every steps: Steps {
    if theory.fits(steps, level, album) { applied(steps, question) == answer }
  }
}

// Any theory of the level that gives every page's reply also gives the rule's reply to a settled
// question.
pub proof fn sound_reasoning_wins(conversation: Conversation, asked: Pattern, guess: Steps) {
  require settles(conversation.level, conversation.album, asked, conversation.reply_to(asked))
  require puzzle.suits_level(guess, conversation.level)
  require every page in conversation.album {
    apply_all(guess, page.pattern) returns _ and apply_all(guess, page.pattern) == page.reply
  }

  claim apply_all(guess, asked) == apply_all(conversation.rule, asked)
}

// Nothing has been said yet, and the rule is as hard as its level says.
pub fn Conversation.is_fresh(self) -> Bool {
  @album.is_empty()
    and @question is none
    and @put_off is none
    and puzzle.suits_level(@rule, @level)
    and puzzle.uses_what_level_adds(@rule, @level)
}

// A question is always due on the last day, so that the village has a last chance to win.
pub fn Conversation.experiments_before_question(self) -> Size {
  min(@experiments_left, max_nights - 1 - @album.size)
}

pub fn Conversation.new(level: Level, edit rng: Rng, revealed: [Operation] = []) -> Conversation {
  claim result.level == level and result.is_fresh()
  claim puzzle.replies_differ(result.rule, revealed)

  rule = puzzle.invent_rule(level, edit rng, revealed)
  Conversation { level, rule, experiments_left: Int(puzzle.difficulty(level).steps) + 2 }
}

// Why a question can't be put off.
pub type Refusal = no_question | last_day | twice_running

pub fn Conversation.put_question_off(edit self) {
  asked = @question else fail Refusal.no_question
  if @album.size + 1 == max_nights { fail Refusal.last_day }
  if @put_off is not none { fail Refusal.twice_running }
  @put_off = asked
  @question = none
  @experiments_left = 1
}

// Shows the visitors what was mown. Returns none if they stay away, which they do if there's
// nothing to reply to or to judge. If the conversation ends, the next one takes its place.
pub fn Conversation.pass_night(edit self, mown: Pattern, edit rng: Rng) -> Visit? {
  claim (result is none) == (old @question is none and mown.is_empty())
  claim if result is none { self == old self }

  // **Replies.** An experiment gets the rule's reply, and the rule lasts as long as the album.
  claim if result is some(visit) {
    visit.night == old @album.size + 1
      and visit.page.pattern == (old @question else mown)
      and visit.page.reply == apply_all(old @rule, visit.page.pattern)
      and visit.page.attempt == if old @question is none { none } else { some(mown) }
  }

  claim if result is some(visit) and visit.ending is none {
    @rule == old @rule and @album == old @album + [visit.page]
  }

  // **Judging.** An answer wins exactly when its squares are right, and only a win raises the
  // level.
  spec is_right = old @question is some(asked) and mown == apply_all(old @rule, asked)
  claim is_right == (result is some(visit) and visit.ending is some(ending) and ending.was_won)
  claim @level == if is_right { min(old @level + 1, top_level) } else { old @level }

  // **Endings.** Only a win or the thirtieth night ends a conversation, and the rule that's
  // revealed is the one that was used.
  claim if result is some(visit) {
    (visit.ending is not none) == (is_right or visit.night == 30)
  }

  claim if result?.ending is some(ending) {
    ending.rule == old @rule and ending.level == old @level and @is_fresh()
  }

  // **A new secret.** The next rule isn't the one that's revealed, even written another way.
  claim if result?.ending is some(ending) { puzzle.replies_differ(@rule, ending.rule) }

  // **Fair questions.** Neither an empty field nor a copy of the question is ever the answer.
  claim if @question is some(asked) {
    1 <= @reply_to(asked).size() <= 30 and @reply_to(asked) != asked
  }

  // **Settled questions.** Before day 30, the album settles a new question. This isn't a claim of
  // the type, since an older save's question needn't be settled.
  claim if result is some(visit) and visit.night < 29 and @question is some(asked) {
    settles(@level, @album, asked, @reply_to(asked))
  }

  // **Study isn't wasted.** After an experiment, a question that was put off is back if it's fair.
  claim if result is some(visit)
      and visit.ending is none
      and old @question is none
      and old @put_off is some(put_off) {
    if may_ask(@rule, @album, put_off)
        and settles(@level, @album, put_off, @reply_to(put_off))
        and old @experiments_left <= 1 {
      @question == put_off
    }
  }

  if @question is none and mown.is_empty() { return none }

  night = @album.size + 1
  page = @page_for(mown)
  was_won = page.attempt == page.reply
  if was_won or night == max_nights {
    ending = Ending { level: @level, rule: @rule, was_won }
    level = if was_won { min(@level + 1, top_level) } else { @level }
    self = Conversation(level, edit rng, revealed: ending.rule)
    return Visit { night, page, ending }
  }

  @record(page)
  if @experiments_before_question() == 0 {
    var candidates = List.filled_by(max_question_tries, _ => puzzle.doodle(edit rng))

    // It's only a first choice, since tonight's page may have given its answer away.
    if @put_off is some(put_off) { candidates.insert(0, put_off) }
    @question = choose_question(@level, @rule, @album, candidates)
  }

  Visit { night, page, ending: none }
}

// ## Checks on a saved change
// These say what a change may do, without the helpers that it's done with.

// Tells whether this is `older` with its question put off, at a time when the visitors will wait.
pub fn Conversation.puts_question_off(self, older: Conversation) -> Bool {
  older.question is not none
    and older.put_off is none
    and older.album.size < max_nights - 1
    and self
      == Conversation { ..older, question: none, experiments_left: 1, put_off: older.question }
}

// Tells whether this is `older`, one night on, after the village mowed `mown` and didn't win.
pub fn Conversation.continues(self, older: Conversation, mown: Pattern) -> Bool {
  page = @album.last() else return false
  is_true_page = if older.question is some(asked) {
    page.pattern == asked and page.attempt == mown and page.reply != mown
  } else {
    page.pattern == mown and page.attempt is none and not mown.is_empty()
  }

  is_true_page
    and @rule == older.rule
    and @level == older.level
    and @put_off == (if older.question is none { older.put_off } else { none })
    and @album[..@album.size - 1] == older.album
}

// Tells whether mowing `mown` ends `older` as `ending` says, and this may take its place.
pub fn Conversation.replaces(self, older: Conversation, mown: Pattern, ending: Ending) -> Bool {
  is_right = older.question is some(asked) and mown == apply_all(older.rule, asked)
  is_last_visit =
    older.album.size == max_nights - 1 and (older.question is not none or not mown.is_empty())

  (is_right or is_last_visit)
    and ending == Ending { level: older.level, rule: older.rule, was_won: is_right }
    and @level == (if is_right { min(older.level + 1, top_level) } else { older.level })
    and @is_fresh()
}

// ## The steps of a night

fn Conversation.page_for(self, mown: Pattern) -> Page {
  asked = @question else return Page { pattern: mown, reply: apply_all(@rule, mown) }
  Page { pattern: asked, reply: apply_all(@rule, asked), attempt: mown }
}

fn Conversation.record(edit self, page: Page) {
  proved require page.reply == apply_all(@rule, page.pattern), @album.size + 1 < max_nights

  if @question is not none {
    @experiments_left = experiments_after_miss
    @put_off = none
  } else if @experiments_left > 0 {
    @experiments_left -= 1
  }

  @question = none
  @album.push(page)
}

// Returns none if no candidate will do. The visitors then try again the next night.
fn choose_question(
  level: Level,
  rule: [Operation],
  album: [Page],
  candidates: [Pattern],
) -> Pattern? {
  claim if result is some(asked) {
    every page in album { not page.shows(apply_all(rule, asked)) }
  }

  claim if result is some(asked) { puzzle.is_good_question(rule, asked) }

  // A question is settled, unless it's day 30 and no candidate is.
  spec is_last_day = album.size == 29
  spec has_settled = any question in candidates {
    may_ask(rule, album, question) and settles(level, album, question, applied(rule, question))
  }

  claim if result is some(asked) and (has_settled or not is_last_day) {
    settles(level, album, asked, applied(rule, asked))
  }

  // The visitors don't keep the village waiting when they have a question to ask.
  claim if has_settled
      or (is_last_day and candidates.any(question => may_ask(rule, album, question))) {
    result is not none
  }

  claim if candidates.first() is some(first)
      and may_ask(rule, album, first)
      and settles(level, album, first, applied(rule, first)) {
    result == first
  }

  theories = theory.all_that_fit(level, album)
  for question in candidates {
    answer = apply_all(rule, question)
    if may_ask(rule, album, question)
        and theories.all(steps => apply_all(steps, question) == answer) {
      return question
    }
  }

  // On the last day, having to guess is better than having no chance.
  if album.size + 1 != max_nights { return none }
  candidates.first_where(question => may_ask(rule, album, question))
}

fn may_ask(rule: [Operation], album: [Page], question: Pattern) -> Bool {
  answer = apply_all(rule, question)
  puzzle.is_good_question(rule, question) and not album.any(page => page.shows(answer))
}
