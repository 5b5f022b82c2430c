// The players who are in the field: where each one's mower is, and whether they're in bed.
import shared_state { Table, Visitor }
import ./pattern { Square }

data Player { mower: Square = pattern.center, is_asleep: Bool = false }

pub type Roster { players: Table<Text, Player> = Table() }

pub fn Roster.new() -> Roster { Roster {} }

pub fn Roster.visit_tables(edit self, edit visitor: Visitor) { @players.visit(edit visitor) }

// A panic in the background task would stop the server, so this is the only one that its calls are
// allowed. The prover can't tell that a table has each of the keys that it has just listed.
pub fn no_such_player() -> never { panic("the name came from the table") }

// ## Who is here

pub fn Roster.add(edit self, name: Str) { @players.put(name, Player {}) }

pub fn Roster.remove(edit self, name: Str) { @players.remove(name) }

pub fn Roster.has(self, name: Str) -> Bool { @players.has(name) }

pub fn Roster.names(self) -> List<Text> { @players.keys() }

pub fn Roster.size(self) -> Size { @players.size() }

pub fn Roster.roll_call(self) -> Text {
  lines = @players.keys().sorted().map(name => {
    player = @players.at(name)
    "{name} is {if player.is_asleep { "in bed" } else { "at {player.mower}" }}."
  })

  lines.join("\n")
}

// ## Mowers

pub fn Roster.mower_of(self, name: Str) -> Square { @players.at(name).mower }

pub fn Roster.mowers(self) -> List<Square> { @players.keys().map(name => @mower_of(name)) }

pub fn Roster.park(edit self, name: Str, square: Square) {
  @players.at_to_edit(name).mower = square
}

// ## Beds

pub fn Roster.is_asleep(self, name: Str) -> Bool { @players.at(name).is_asleep }

pub fn Roster.is_everyone_asleep(self) -> Bool {
  not @players.any((_, player) => not player.is_asleep)
}

pub fn Roster.count_sleepers(self, apart_from: [Text]) -> Int {
  @players.count((name, player) => player.is_asleep and not apart_from.has(name))
}

pub fn Roster.put_to_bed(edit self, name: Str) { @players.at_to_edit(name).is_asleep = true }

pub fn Roster.wake(edit self, name: Str) { @players.at_to_edit(name).is_asleep = false }

pub fn Roster.wake_everyone(edit self) {
  for name in @players.keys() {
    edit player = @players.get_to_edit(name) else no_such_player()
    player.is_asleep = false
  }
}
