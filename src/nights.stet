// The background task that ends each day, brings the visitors and announces the dawn.
import shared_state
import tasks
import ./crew { SharedCrew }
import ./day { Sky }
import ./state
import ./view

pub fn keep_time() {
  while not tasks.is_canceled() {
    seen = sky()
    if seen is :night(_) {
      pass_night()
      continue
    }

    timeout =
      shared_state.read(SharedCrew, everyone => everyone.day.time_to_next_tick(Clock.monotonic()))
    _ = day.sky_changed.wait_until(timeout, () => sky() != seen)
    shared_state.change(SharedCrew, (everyone, tx) => everyone.tick(edit tx, Clock.monotonic()))
  }
}

// Returns at once unless it's night.
pub fn wait_for_dawn(name: Str) {
  _ = day.sky_changed.wait_until(forever, () => {
    not shared_state.read(
      SharedCrew,
      everyone => everyone.day.must_wait_for_dawn(name, everyone.lineup),
    )
  })
}

fn sky() -> Sky { shared_state.read(SharedCrew, everyone => everyone.day.sky) }

// Nobody hears about a night until it's on disk.
fn pass_night() {
  _ = crew.turn_ended.wait_until(forever, () => {
    shared_state.read(SharedCrew, everyone => everyone.day.can_visitors_come(everyone.lineup))
  })

  old_question = state.current().question

  // This is the background task, where a panic that isn't isolated would stop the server.
  news = tasks.isolated(() => {
    (visit, dusk, sight) = state.pass_night()
    view.dawn(visit, dusk, sight)
  }) catch failure {
    Log.line("can't save the night: {failure}")
    "* The server had trouble saving the night, so the day starts over."
  }

  question = state.current().question
  shared_state.change(SharedCrew, (everyone, tx) => {
    everyone.tell_everyone(edit tx, news)
    if question is not none and question != old_question { everyone.note_new_question() }
    everyone.begin_day(edit tx, Clock.monotonic(), has_question: question is not none)
  })
}
