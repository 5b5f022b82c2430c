// Carries out a player's commands.
import error
import shared_state
import tasks
import server/listener
import ./conversation
import ./crew { SharedCrew }
import ./guide
import ./lineup { Turn }
import ./nights
import ./noticeboard
import ./pattern { Square }
import ./protocol { Command }
import ./state { Fieldwork }
import ./view
import ./village { Sight }

// Returns once the player has hung up. Replies go to their outbox, since writing to a player who
// has stopped reading would hold up everyone behind them in line.
pub fn take_turns(name: Str) {
  while next_turn(name) is some(turn) {
    reply: Text? = match turn.request {
      :join => join(name)
      :command(command) => run(name, command, turn)
      :mistake(mistake) => "{mistake}"
      :hang_up => none
    }

    is_last = turn.request is :command(:quit) | :hang_up
    shared_state.change(
      SharedCrew,
      (everyone, tx) => everyone.end_turn(edit tx, name, reply, is_last),
    )
    if turn.request is :hang_up { return }

    // If that ended the day, this player's next line belongs to the new one.
    if turn.request is :command(:sleep) { nights.wait_for_dawn(name) }

    // This lets the news go out, or a burst's would all pile up in the outboxes.
    if not is_last { _ = tasks.sleep(0s) }
  }
}

// Returns none if the task is canceled.
fn next_turn(name: Str) -> Turn? {
  next = crew.turn_came.derive_from_text(name).wait_for_item(() => {
    shared_state.read(SharedCrew, everyone => everyone.next_turn(name))
  })

  if next is :ok(turn) { turn } else { none }
}

// Returns the reply, or none if the player only gets the same news as everyone else.
fn run(name: Str, command: Command, turn: Turn) -> Text? {
  match command {
    :drive(route) =>
      change_village(name, turn, () => :fieldwork(state.drive(mower_of(name), route)))
    :answer(number) => change_village(name, turn, () => :fieldwork(state.answer(number)))
    :put_question_off => change_village(name, turn, () => {
      state.put_question_off()
      :announcement(view.put_off_news(name))
    })
    :pin(steps) =>
      change_village(name, turn, () => :announcement(view.pin_news(state.pin(steps, name))))
    :unpin(number) =>
      change_village(name, turn, () => :announcement(view.unpin_news(name, state.unpin(number))))
    :look => look(name, current_sight(name))
    :sleep => sleep(name, turn.number)
    :album(night) => view.album(current_sight(name).album, night)
    :history => view.history(current_sight(name).history)
    :operations => guide.operations(current_sight(name).level)
    :demonstrate(step) => guide.demonstration(step)
    :try_theory(steps) => view.trial(steps, current_sight(name))
    :board => view.board(current_sight(name))
    :trace_theory(number, night) => view.trace_theory(current_sight(name), number, night)
    :help => guide.help
    :who => shared_state.read(SharedCrew, everyone => everyone.roster.roll_call())
    :say(words) => {
      shared_state.change(
        SharedCrew,
        (everyone, tx) => everyone.tell_everyone(edit tx, "<{name}> {words}"),
      )
      none
    }
    :quit => "Goodbye."
  }
}

fn join(name: Str) -> Text {
  sight = current_sight(name)
  shared_state.change(SharedCrew, (everyone, tx) => {
    everyone.join(edit tx, name, Clock.monotonic(), has_question: sight.question is not none)
  })

  level = view.describe_level(sight.level)
  "Welcome, {name}.\n\n{guide.introduction}\n\n{level}\n\n{look(name, sight)}"
}

// A night is saved before it's announced, so this waits for dawn to keep from being ahead of it.
fn current_sight(name: Str) -> Sight {
  nights.wait_for_dawn(name)
  state.current()
}

fn look(name: Str, sight: Sight) -> Text {
  now = Clock.monotonic()
  shared_state.read(SharedCrew, everyone => {
    "{view.field(sight, everyone.roster.mower_of(name), everyone.roster.mowers())}\n{everyone.day.countdown(now)}"
  })
}

fn sleep(name: Str, turn: Int) -> Text? {
  // A shutdown sends idle players home first, so those who are left aren't the whole village.
  if listener.is_stopping() {
    return "The visitors will have to wait until the server is back."
  }

  if state.current().field.is_empty() { return "Mow something for the visitors first." }
  if shared_state.read(SharedCrew, everyone => everyone.day.arrived_before_question(turn)) {
    return "There's a new question. Type sleep again when the answer is ready."
  }

  shared_state.change(SharedCrew, (everyone, tx) => everyone.sleep(edit tx, name, turn))
  none
}

// ## Changing the village

// After fieldwork, its player sees the field and the others get the news. Everyone gets an
// announcement.
type Outcome = fieldwork(Fieldwork) | announcement(Text)

// `save` makes the change, and returns once it's on disk. Only then does anyone hear of it.
fn change_village(
  name: Str,
  turn: Turn,
  save: fn() -> Outcome fails village.Refusal | noticeboard.Refusal | conversation.Refusal | error.Error,
) -> Text? {
  wait_for_turn(name)
  outcome = save() catch e {
    match e {
      village.Refusal(reason) => return view.field_refusal(reason)
      noticeboard.Refusal(reason) => return view.board_refusal(reason)
      conversation.Refusal(reason) => return view.put_off_refusal(reason)
      error.Error(failure) => {
        subject = if turn.is_route() { "field" } else { "board" }
        Log.line("can't save the {subject}: {failure}")
        return "The server had trouble saving that. Look at the {subject}, and try again."
      }
    }
  }

  shared_state.change(SharedCrew, (everyone, tx) => {
    if turn.is_route() { everyone.wake(name) }
    match outcome {
      :fieldwork(work) => {
        if work.mower_stop is some(square) { everyone.park(name, square) }
        if view.work_news(name, work.field_before, work.sight) is some(news) {
          everyone.tell_others(edit tx, name, news)
        }
      }
      :announcement(news) => everyone.tell_everyone(edit tx, news)
    }
  })

  if outcome is :fieldwork(work) { look(name, work.sight) } else { none }
}

fn mower_of(name: Str) -> Square {
  shared_state.read(SharedCrew, everyone => everyone.roster.mower_of(name))
}

// Changes are saved one at a time, in the order that they arrived. Each belongs wholly to one day:
// if it arrived after nightfall it waits for dawn, and otherwise the night waits for it.
fn wait_for_turn(name: Str) {
  _ = crew.turn_came.derive_from_text(name).wait_until(forever, () => {
    shared_state.read(SharedCrew, everyone => everyone.lineup.first_in_line() == name)
  })

  nights.wait_for_dawn(name)
}
