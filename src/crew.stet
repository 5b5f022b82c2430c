// The players who are in the field now, and the news that each has yet to be sent. None of this is
// saved, since a restart ends every connection.
import shared_state { SharedState, Table, Tx, Visitor }
import tasks
import ./pattern { Square }

const max_outbox_size = 256 << 10  // A player who falls further behind than this is disconnected.
pub const news_added = tasks.Notify.new()

// What a player has yet to be sent. If `is_last` is set, their connection ends after that.
pub data Outbox { text: Text = "", is_last: Bool = false }

data Player { mower: Square = pattern.center, outbox: Outbox = Outbox {} }

pub shared port SharedCrew = SharedState<Crew>
pub type Crew { players: Table<Text, Player> = Table() }

fn Crew.visit_tables(edit self, edit visitor: Visitor) { @players.visit(edit visitor) }

pub fn new() -> SharedState<Crew> { shared_state.new(Crew {}, Crew.visit_tables) }

// ## Coming and going

// Returns false if the name is taken.
pub fn Crew.join(edit self, edit tx: Tx, name: Str) -> Bool {
  if @players.any((other, _) => other.equals_no_case_ascii(name)) { return false }
  @tell_everyone(edit tx, "* {name} drives in.")
  @players.put(name, Player {})
  true
}

pub fn Crew.leave(edit self, edit tx: Tx, name: Str) {
  @players.remove(name)
  @tell_everyone(edit tx, "* {name} goes home.")
}

// ## Mowers

pub fn Crew.mower_of(self, name: Str) -> Square { @players.at(name).mower }

pub fn Crew.mowers(self) -> List<Square> { @players.keys().map(name => @mower_of(name)) }

pub fn Crew.park(edit self, name: Str, square: Square) { @players.at_to_edit(name).mower = square }

// ## News

pub fn Crew.tell_everyone(edit self, edit tx: Tx, news: Str) {
  for name in @players.keys() { @tell(edit tx, name, news) }
}

pub fn Crew.tell_others(edit self, edit tx: Tx, name: Str, news: Str) {
  for other in @players.keys() {
    if other != name { @tell(edit tx, other, news) }
  }
}

fn Crew.tell(edit self, edit tx: Tx, name: Str, news: Str) {
  edit outbox = @players.at_to_edit(name).outbox
  if outbox.is_last { return }
  outbox.is_last = outbox.text.size + news.size > max_outbox_size
  outbox.text.add(if outbox.is_last { "You fell too far behind.\n" } else { "{news}\n" })
  tx.wake_all(news_added.derive_from_text(name))
}

pub fn Crew.has_news_for(self, name: Str) -> Bool { not @players.at(name).outbox.text.is_empty() }

pub fn Crew.take_outbox(edit self, name: Str) -> Outbox {
  replace(edit @players.at_to_edit(name).outbox, Outbox {})
}
