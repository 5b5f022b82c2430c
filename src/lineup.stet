// What players have sent that has yet to be carried out, numbered in the order that it arrived.
import shared_state { Queue, Table, Visitor }
import ./protocol { Command, Mistake }

// A connection's first request is to join, and its last is to hang up.
pub type Request = join | command(Command) | mistake(Mistake) | hang_up

pub data Turn { number: Int, request: Request }

// `answer` and `later` count as routes, since they wake their player. A pin or an unpin doesn't.
pub fn Turn.is_route(self) -> Bool {
  @request is :command(:drive(_) | :answer(_) | :put_question_off)
}

// Later changes and the night wait for a turn that holds a place. They needn't for one such as
// `look`, which does nothing to the village or its day.
fn Turn.holds_place(self) -> Bool {
  @is_route() or @request is :join | :command(:pin(_) | :unpin(_) | :sleep)
}

// Neither table keeps an empty queue.
pub type Lineup {
  turns: Table<Text, Queue<Turn>> = Table(),  // A player's first turn stays here until it ends.
  places: Table<Text, Queue<Int>> = Table(),  // the numbers of the turns that hold a place
  pub readonly last_number: Int = 0,
}

pub fn Lineup.new() -> Lineup { Lineup {} }

pub fn Lineup.visit_tables(edit self, edit visitor: Visitor) {
  @turns.visit_with_rows(edit visitor, (queue, inner) => queue.visit(edit inner))
  @places.visit_with_rows(edit visitor, (queue, inner) => queue.visit(edit inner))
}

pub fn Lineup.add(edit self, name: Str, take request: Request) {
  @last_number += 1
  turn = Turn { number: @last_number, request }
  if turn.holds_place() { @places.get_or_insert(name, Queue()).push_back(turn.number) }
  @turns.get_or_insert(name, Queue()).push_back(turn)
}

pub fn Lineup.end_turn(edit self, name: Str) {
  if @turn_of(name)?.holds_place() == true { drop_first(edit @places, name) }
  drop_first(edit @turns, name)
}

fn drop_first<T: Copy + Owned>(edit queues: Table<Text, Queue<T>>, name: Str) {
  edit queue = queues.at_to_edit(name)
  queue.pop_front()
  if queue.is_empty() { queues.remove(name) }
}

pub fn Lineup.remove(edit self, name: Str) {
  @turns.remove(name)
  @places.remove(name)
}

pub fn Lineup.names(self) -> List<Text> { @turns.keys() }

pub fn Lineup.backlog_of(self, name: Str) -> Size { @turns.get(name)?.size() else 0 }

pub fn Lineup.turn_of(self, name: Str) -> read Turn? { @turns.get(name)?.first() }

// Returns the earliest place that the player holds.
pub fn Lineup.place_of(self, name: Str) -> Int? { @places.get(name)?.first() }

// Tells whether the player holds a place with this number or an earlier one.
pub fn Lineup.has_place_by(self, name: Str, number: Int) -> Bool {
  @place_of(name) is some(place) and place <= number
}

pub fn Lineup.first_in_line(self) -> Text? {
  @places.keys().min_by(name => @place_of(name) else panic("no queue is empty"))
}

// Returns the players who have a route with this number or an earlier one.
pub fn Lineup.drivers_by(self, number: Int) -> List<Text> {
  @turns.keys_where((_, queue) => {
    var has_route = false
    queue.each(turn => if turn.number <= number and turn.is_route() { has_route = true })
    has_route
  })
}
