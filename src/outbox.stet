// What each player has yet to be sent: replies to their own lines, and the village's news.
import shared_state { Table, Tx, Visitor }
import tasks
import ./roster { no_such_player }

const max_news_size = 256 << 10  // A player who falls further behind than this is disconnected.
pub const changed = tasks.Notify.new()

// ## One player's outbox

pub type Outbox {
  pub readonly text: Text = "",
  pub readonly is_last: Bool = false,  // Nothing more is added, and the connection ends after this.
  news_size: Size = 0,
  has_reply: Bool = false,
}

fn Outbox.add_news(edit self, news: Str) {
  if @is_last { return }
  if news.size > max_news_size - @news_size {
    @text.add("You fell too far behind.\n")
    @is_last = true
  } else {
    @text.add("{news}\n")
    @news_size += news.size + 1
  }
}

// Replies have no limit, since dawn may bring many at once to a player who is keeping up.
fn Outbox.add_reply(edit self, reply: Text?, is_last: Bool) {
  if @is_last { return }
  @is_last = is_last
  if reply is some(text) {
    @text.add("{text}\n")
    @has_reply = true
  }
}

// Tells whether another reply would pile up behind one that hasn't been sent.
pub fn Outbox.is_backed_up(self) -> Bool { @has_reply and not @is_last }

// ## Everyone's outboxes

// Someone who is still waiting to join has no outbox.
pub type Outboxes { by_name: Table<Text, Outbox> = Table() }

pub fn Outboxes.new() -> Outboxes { Outboxes {} }

pub fn Outboxes.visit_tables(edit self, edit visitor: Visitor) { @by_name.visit(edit visitor) }

pub fn Outboxes.add(edit self, name: Str) { @by_name.put(name, Outbox {}) }

pub fn Outboxes.remove(edit self, name: Str) { @by_name.remove(name) }

pub fn Outboxes.tell_everyone(edit self, edit tx: Tx, news: Str) {
  for name in @by_name.keys() { @tell(edit tx, name, news) }
}

pub fn Outboxes.tell_others(edit self, edit tx: Tx, name: Str, news: Str) {
  for other in @by_name.keys() {
    if other != name { @tell(edit tx, other, news) }
  }
}

fn Outboxes.tell(edit self, edit tx: Tx, name: Str, news: Str) {
  edit outbox = @by_name.get_to_edit(name) else no_such_player()
  outbox.add_news(news)
  tx.wake_all(changed.derive_from_text(name))
}

pub fn Outboxes.reply(edit self, edit tx: Tx, name: Str, reply: Text?, is_last: Bool) {
  @by_name.at_to_edit(name).add_reply(reply, is_last)
  tx.wake_all(changed.derive_from_text(name))
}

pub fn Outboxes.is_backed_up(self, name: Str) -> Bool { @by_name.at(name).is_backed_up() }

pub fn Outboxes.has_output_for(self, name: Str) -> Bool {
  @by_name.get(name) is some(outbox) and (outbox.is_last or not outbox.text.is_empty())
}

// Empties the player's outbox, and returns what it held.
pub fn Outboxes.collect(edit self, name: Str) -> Outbox {
  edit outbox = @by_name.get_to_edit(name) else return Outbox {}
  replace(edit outbox, Outbox { is_last: outbox.is_last })
}
