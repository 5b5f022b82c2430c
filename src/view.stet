// What players are shown of the game.
import ./conversation { Ending, Page, Visit, max_nights }
import ./noticeboard { Pin, Pinning, max_pins }
import ./operation { Operation, Steps, apply_all }
import ./pattern { Pattern, Square }
import ./picture { Panel, side_by_side }
import ./puzzle { Level }
import ./theory { ruled_out_on }
import ./verdict
import ./village { Sight }

const max_listed_squares = 10

// ## The day

pub fn field(sight: Sight, own_mower: Square, mowers: [Square]) -> Text {
  today = Panel { title: "Today's field", pattern: sight.field, own_mower, mowers }
  with_forecast("{side_by_side(question_panels(sight.question) + [today])}\n{status(sight)}", sight)
}

fn question_panels(question: Pattern?) -> List<Panel> {
  asked = question else return []
  [Panel { title: "Their question", pattern: asked }]
}

fn status(sight: Sight) -> Text {
  goal = if sight.question is not none {
    "Before dawn, mow the reply that they would give to their question."
  } else if sight.album.size + 1 == max_nights {
    "There's no time for another question before they change the subject."
  } else if sight.experiments_left == 0 {
    "They have no fair question yet. Show them something different."
  } else {
    "They'll ask a question after {sight.experiments_left.with_noun("more experiment", "more experiments")}."
  }

  day = "day {sight.album.size + 1} of {max_nights}"
  "Level {sight.level}, {day}. {crop(sight)}\n{goal}"
}

fn crop(sight: Sight) -> Text {
  left = sight.crop_left else return "An answer costs no crop."
  "Crop left: {left}."
}

pub fn field_refusal(reason: village.Refusal) -> Text {
  match reason {
    :off_field => "That route leaves the field, so your mower stays put."
    :short_of_crop(needed, left) =>
      "That takes {needed} crop, and the village has {left} left. Raking gives some back."
    :too_much_mown(mown, covered) => "An experiment can take {covered} crop, and {mown} squares are mown. Rake {mown - covered} first."
  }
}

// Tells the others what a player did. Returns none if it left the field as it was.
pub fn work_news(name: Str, before: Pattern, sight: Sight) -> Text? {
  mown = sight.field.squares().filter(square => not before.has(square))
  raked = before.squares().filter(square => not sight.field.has(square))
  var deeds = List<Text>()
  if not mown.is_empty() { deeds.push("mows {list_squares(mown)}") }
  if not raked.is_empty() { deeds.push("rakes {list_squares(raked)}") }
  if deeds.is_empty() { none } else { "* {name} {deeds.join(" and ")}. {crop(sight)}" }
}

fn list_squares(squares: [Square]) -> Text {
  if squares.size > max_listed_squares { return "{squares.size} squares" }
  squares.map(square => "{square}").join(" ")
}

pub fn put_off_news(name: Str) -> Text {
  """
    * {name} puts the question off for one more experiment.
    If we mow the question or its answer tonight, it won't come back.
    """
}

pub fn put_off_refusal(reason: conversation.Refusal) -> Text {
  match reason {
    :no_question => "There's no question to put off."
    :last_day => "It's day {max_nights}, so there's no time for another experiment."
    :twice_running => "The visitors won't wait twice running."
  }
}

// ## The night

pub fn dawn(night: Visit?, dusk: Sight, sight: Sight) -> Text {
  claim never panics

  visit = night else return "* Nothing was mown, and nobody came. The day starts over."
  var parts: List<Text> = [
    "\n* Night falls. Something hums over the barley, and is gone by dawn.",
    page(visit.night, visit.page),
  ]

  if visit.ending is some(ending) {
    parts.push(farewell(ending))
    for pin in dusk.board.fitting(dusk.album + [visit.page]) {
      parts.push("Still standing: {credit(pin)}.")
    }

    parts.push("\nA new conversation begins. {describe_level(sight.level)}")
    if new_rule_promise(sight.level) is some(promise) { parts.push(promise) }
  } else {
    if visit.page.attempt is not none {
      parts.push("That wasn't it. Patiently, they've drawn what they hoped to see.")
    }

    fallen = sight.board.pins.filter(pin => ruled_out_on(pin.steps, sight.album) == visit.night)
    if not fallen.is_empty() { parts.push("Ruled out: {numbers(fallen).join(", ")}.") }
  }

  if sight.put_off is some(put_off) and sight.question != put_off {
    parts.push("The question that we put off isn't back.")
    parts.push("They never ask one whose answer is in the album.")
  }

  if sight.question is not none {
    parts.push("\nBeside it, they've left a pattern of their own.")
    parts.push(side_by_side(question_panels(sight.question)))
  }

  parts.push(status(sight))
  parts.join("\n")
}

fn page(night: Int, shown: Page) -> Text {
  var panels = exchange_panels(shown)
  if shown.attempt is some(attempt) {
    panels.push(Panel { title: "We answered", pattern: attempt })
  }

  "Night {night}\n{side_by_side(panels)}"
}

fn exchange_panels(shown: Page) -> List<Panel> {
  was_question = shown.attempt is not none
  [
    Panel { title: if was_question { "They asked" } else { "We mowed" }, pattern: shown.pattern },
    Panel {
      title: if was_question { "They expected" } else { "They replied" },
      pattern: shown.reply,
    },
  ]
}

fn farewell(ending: Ending) -> Text {
  outcome = if ending.was_won {
    "The whole sky blazes. You understood them!"
  } else {
    "After {max_nights} nights, the visitors change the subject."
  }

  "{outcome}\nTheir rule was: {describe_rule(ending.rule)}."
}

fn describe_rule(rule: [Operation]) -> Text { rule.map(step => step.name).join(", then ") }

pub fn describe_level(level: Level) -> Text {
  steps = Int(puzzle.difficulty(level).steps).with_noun("step", "steps")
  names = puzzle.vocabulary(level).map(step => copy step.name).join(" ")
  "At level {level}, their rule has {steps}, out of:\n  {names}"
}

// This isn't part of `describe_level`, which also greets players to an older save, whose rule may
// have none of these.
fn new_rule_promise(level: Level) -> Text? {
  names = puzzle.new_operations(level).map(step => copy step.name)
  if names.is_empty() { none } else { "It uses at least one of: {names.join(" ")}" }
}

// ## The past

// Shows one night, or all of them.
pub fn album(pages: [Page], night: Int?) -> Text {
  if pages.is_empty() { return album_extent(pages) }
  number = night
    else return List.filled_by(pages.size, index => page(index + 1, pages[index])).join("\n\n")
  if not (1 <= number <= pages.size) { return album_extent(pages) }
  page(number, pages[number - 1])
}

fn album_extent(pages: [Page]) -> Text {
  if pages.is_empty() { return "This conversation's album is still empty." }
  "The album runs from night 1 to night {pages.size}."
}

pub fn history(endings: [Ending]) -> Text {
  if endings.is_empty() { return "This is the village's first conversation." }
  lines = endings.map(ending => {
    outcome = if ending.was_won { "understood" } else { "never understood" }
    "Level {ending.level}, {outcome}: {describe_rule(ending.rule)}."
  })

  lines.join("\n")
}

// ## Theories

pub fn trial(steps: Steps, sight: Sight) -> Text {
  match verdict.judge(steps, sight) {
    :untested => "There's nothing in the album to test that against yet."
    :ruled_out(night, guess, fitting_nights) => {
      panels =
        exchange_panels(sight.album[night - 1]) + [Panel { title: "Your theory", pattern: guess }]
      score = "{fitting_nights} of {sight.album.size.with_noun("night", "nights")}"
      "That fits {score}. It goes wrong on night {night}:\n{side_by_side(panels)}"
    }
    :unsuited =>
      "That fits every night so far, but it can't be their rule.\n{describe_level(sight.level)}"
    :fits(answer) => {
      approval = "That fits every night so far, though other theories might too."
      guess = Panel { title: "Your theory", pattern: answer else return approval }
      "{approval}\n{side_by_side(question_panels(sight.question) + [guess])}"
    }
  }
}

// ## The board

pub fn board(sight: Sight) -> Text {
  if sight.board.pins.is_empty() {
    example = puzzle.vocabulary(sight.level).first_items(puzzle.difficulty(sight.level).steps)
    return "The board is empty. Add a theory like this:\n  pin {example.map(step => step.name).join(" ")}"
  }

  lines = sight.board.pins.map(pin => "{pin.number}. {credit(pin)}: {standing(pin, sight.album)}")
  with_forecast(lines.join("\n"), sight)
}

fn with_forecast(screen: Str, sight: Sight) -> Text {
  line = forecast(sight) else return screen
  "{screen}\n{line}"
}

// Says which of the theories that still fit would reply differently to today's experiment.
fn forecast(sight: Sight) -> Text? {
  if sight.question is not none or sight.field.is_empty() { return none }
  fitting = sight.board.fitting(sight.album)
  if fitting.size < 2 { return none }

  groups = noticeboard.group_by_reply(fitting, sight.field)
  if groups.size == 1 { return "Tonight won't tell our theories apart." }
  lists = groups.map(group => numbers(group).join(" "))
  "Tonight tells these apart: {lists.join(" | ")}"
}

fn numbers(pins: [Pin]) -> List<Text> { pins.map(pin => "{pin.number}") }

fn credit(pin: Pin) -> Text { "{describe_rule(pin.steps)} ({pin.author})" }

fn standing(pin: Pin, pages: [Page]) -> Text {
  claim (result == "fits")
    == every shown in pages { apply_all(pin.steps, shown.pattern) == shown.reply }

  night = ruled_out_on(pin.steps, pages) else return "fits"
  "ruled out on night {night}"
}

// Draws a theory's steps on a night's pattern. With no night, it uses the question or the field.
pub fn trace_theory(sight: Sight, number: Int, night: Int?) -> Text {
  pin = sight.board.get(number) else return board_refusal(:not_pinned(number))
  panels = if night is some(chosen) {
    if not (1 <= chosen <= sight.album.size) { return album_extent(sight.album) }
    exchange = exchange_panels(sight.album[chosen - 1])
    step_panels(exchange[0], pin.steps) + [exchange[1]]
  } else {
    today = Panel { title: "Today's field", pattern: sight.field }
    step_panels(question_panels(sight.question).first() else today, pin.steps)
  }

  "Theory {number}: {describe_rule(pin.steps)}.\n{picture.in_rows(panels)}"
}

fn step_panels(start: Panel, steps: [Operation]) -> List<Panel> {
  var panels: List<Panel> = [start], drawing = start.pattern
  for step in steps {
    drawing = step.apply(drawing)
    panels.push(Panel { title: step.name, pattern: drawing })
  }

  panels
}

pub fn pin_news(pinning: Pinning) -> Text {
  added = pinning.added
  news = "* {added.author} pins theory {added.number}: {describe_rule(added.steps)}."
  displaced = pinning.displaced else return news
  "{news}\n* Theory {displaced.number} is ruled out, and makes way: {credit(displaced)}."
}

pub fn unpin_news(name: Str, pin: Pin) -> Text {
  "* {name} unpins theory {pin.number}: {describe_rule(pin.steps)}."
}

pub fn board_refusal(reason: noticeboard.Refusal) -> Text {
  match reason {
    :unsuited_to(level) => "A pinned theory needs the level's number of steps, out of its operations.\n{describe_level(level)}"
    :already_pinned(number) => "That's already on the board, as theory {number}."
    :full => "The board is full, and all {max_pins} theories fit. Unpin one, or rule one out."
    :not_pinned(number) => "There's no theory {number} on the board."
    :no_question => "There's no question to answer."
    :ruled_out(number, night) => "Theory {number} was ruled out on night {night}."
  }
}
