// What players have sent that has yet to be carried out, numbered in the order that it arrived.
import shared_state { Queue, Table, Visitor }
import ./protocol { Command, Mistake }

// A connection's first request is to join, and its last is to hang up.
pub type Request = join | command(Command) | mistake(Mistake) | hang_up

pub data Turn { number: Int, request: Request }

// `answer` and `later` count as routes, since they wake their player. A pin or an unpin doesn't.
fn Turn.is_route(self) -> Bool { @request is :command(:drive(_) | :answer(_) | :later) }

pub type Lineup {
  // Each player's first turn is the one that's under way. A player with no turns has no row.
  turns: Table<Text, Queue<Turn>> = Table(),
  pub readonly last_number: Int = 0,
}

pub fn Lineup.new() -> Lineup { Lineup {} }

pub fn Lineup.visit_tables(edit self, edit visitor: Visitor) {
  @turns.visit_with_rows(edit visitor, (queue, inner) => queue.visit(edit inner))
}

pub fn Lineup.add(edit self, name: Str, take request: Request) {
  @last_number += 1
  @turns.get_or_insert(name, Queue()).push_back(Turn { number: @last_number, request })
}

pub fn Lineup.end_turn(edit self, name: Str) {
  edit queue = @turns.at_to_edit(name)
  queue.pop_front()
  if queue.is_empty() { @remove(name) }
}

pub fn Lineup.remove(edit self, name: Str) { @turns.remove(name) }

pub fn Lineup.names(self) -> List<Text> { @turns.keys() }

pub fn Lineup.backlog_of(self, name: Str) -> Size { @turns.get(name)?.size() else 0 }

pub fn Lineup.turn_of(self, name: Str) -> read Turn? { @turns.get(name)?.first() }

// Tells whether the player has a turn with this number or an earlier one.
pub fn Lineup.has_turn_by(self, name: Str, number: Int) -> Bool {
  @turn_of(name) is some(turn) and turn.number <= number
}

pub fn Lineup.first_in_line(self) -> Text? {
  @names().min_by(name => @turn_of(name)?.number else panic("a row is never empty"))
}

// Returns the players who have a route with this number or an earlier one.
pub fn Lineup.drivers_by(self, number: Int) -> List<Text> {
  @turns.keys_where((_, queue) => {
    var has_route = false
    queue.each(turn => if turn.number <= number and turn.is_route() { has_route = true })
    has_route
  })
}
