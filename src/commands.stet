// Carries out a player's commands.
import error
import shared_state
import server/listener
import ./conversation { Objection }
import ./crew { Job, SharedCrew }
import ./guide
import ./nights
import ./noticeboard
import ./pattern { Pattern, Square }
import ./protocol { Command }
import ./state
import ./view
import ./village { Refusal, Sight }

// Returns the reply, or none if the player only gets the same news as everyone else.
pub fn run(name: Str, command: Command) -> Text? {
  match command {
    :drive(route) => drive(name, start => state.drive(start, route))
    :answer(number) => drive(name, start => state.answer(start, number))
    :later => announce(name, :route, () => {
      state.put_question_off()
      view.later_news(name)
    })
    :look => look(name, current_sight())
    :sleep => sleep(name)
    :album(night) => view.album(current_sight().album, night)
    :history => view.history(current_sight().history)
    :operations => guide.operations(current_sight().level)
    :demonstrate(step) => guide.demonstration(step)
    :try_theory(steps) => view.trial(steps, current_sight())
    :pin(steps) => announce(name, :notice, () => view.pin_news(state.pin(steps, name)))
    :unpin(number) => announce(name, :notice, () => view.unpin_news(name, state.unpin(number)))
    :board => view.board(current_sight())
    :trace_theory(number, night) => view.trace_theory(current_sight(), number, night)
    :help => guide.help
    :who => shared_state.read(SharedCrew, everyone => everyone.roll_call())
    :say(words) => {
      shared_state.change(
        SharedCrew,
        (everyone, tx) => everyone.tell_everyone(edit tx, "<{name}> {words}"),
      )
      none
    }
    :quit => "Goodbye."
  }
}

pub fn welcome(name: Str) -> Text {
  sight = current_sight()
  level = view.describe_level(sight.level)
  "Welcome, {name}.\n\n{guide.introduction}\n\n{level}\n\n{look(name, sight)}"
}

// A night is saved before it's announced, so this waits for dawn to keep from being ahead of it.
fn current_sight() -> Sight {
  nights.wait_for_dawn()
  state.current()
}

fn look(name: Str, sight: Sight) -> Text {
  now = Clock.monotonic()
  shared_state.read(SharedCrew, everyone => {
    "{view.field(sight, everyone.mower_of(name), everyone.mowers())}\n{everyone.countdown(now)}"
  })
}

fn sleep(name: Str) -> Text? {
  // A shutdown sends idle players home first, so those who are left aren't the whole village.
  if listener.is_stopping() {
    return "The visitors will have to wait until the server is back."
  }

  // Otherwise a `sleep` that was typed a moment too late could throw away a new question.
  if state.current().field.is_empty() { return "Mow something for the visitors first." }

  shared_state.change(SharedCrew, (everyone, tx) => everyone.sleep(edit tx, name))
  nights.wait_for_dawn()  // If that ended the day, this player's next line belongs to the new one.
  none
}

// `save` works on the field from where the mower is, and returns what `state.drive` does.
fn drive(
  name: Str,
  save: fn(Square) -> (Square, Pattern, Sight) fails Refusal | noticeboard.Refusal | error.Error,
) -> Text {
  wait_for_turn(name, :route)
  start = shared_state.read(SharedCrew, everyone => everyone.mower_of(name))
  (end, before, sight) = save(start) catch e {
    shared_state.change(SharedCrew, (everyone, tx) => everyone.end_turn(edit tx, name, none))
    match e {
      Refusal(reason) => return view.refusal(reason)
      noticeboard.Refusal(reason) => return view.board_refusal(reason)
      error.Error(failure) => {
        Log.line("can't save the field: {failure}")
        return "The server had trouble saving that. Look at the field, and try again."
      }
    }
  }

  news = view.work_news(name, before, sight)
  shared_state.change(SharedCrew, (everyone, tx) => {
    everyone.end_turn(edit tx, name, end)
    if news is some(line) { everyone.tell_others(edit tx, name, line) }
  })

  look(name, sight)
}

// `save` changes the village, and returns the news for everyone once that's on disk.
fn announce(
  name: Str,
  job: Job,
  save: fn() -> Text fails noticeboard.Refusal | Objection | error.Error,
) -> Text? {
  wait_for_turn(name, job)
  news = save() catch e {
    shared_state.change(SharedCrew, (everyone, tx) => everyone.end_turn(edit tx, name, none))
    match e {
      noticeboard.Refusal(reason) => return view.board_refusal(reason)
      Objection(reason) => return view.objection(reason)
      error.Error(failure) => {
        subject = if job is :route { "field" } else { "board" }
        Log.line("can't save the {subject}: {failure}")
        return "The server had trouble saving that. Look at the {subject}, and try again."
      }
    }
  }

  shared_state.change(SharedCrew, (everyone, tx) => {
    end = if job is :route { some(everyone.mower_of(name)) } else { none }
    everyone.end_turn(edit tx, name, end)
    everyone.tell_everyone(edit tx, news)
  })

  none
}

// Changes take turns, since the store may finish several in any order and jumble their news. Each
// belongs wholly to one day: none gets in line at night, and the night waits for the rest.
fn wait_for_turn(name: Str, job: Job) {
  nights.wait_for_dawn()
  shared_state.change(SharedCrew, (everyone, _) => everyone.get_in_line(name, job))
  _ = crew.turn_ended.wait_until(forever, () => {
    shared_state.read(SharedCrew, everyone => everyone.is_first_in_line(name))
  })
}
