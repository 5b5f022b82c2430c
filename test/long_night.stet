// Times the built server's nights at level 7, with a long album that rules out very little, and
// with a full board. It also sends routes during one.
import net
import random { Rng }
import server/rules
import server/saved_state
import server/store
import /src/conversation { Ending, Page }
import /src/operation { Operation, Steps, apply_all }
import /src/pattern { Pattern }
import /src/puzzle { Level }
import ./helpers/built_server { ask, read_to_end, with_server }

// These are saved just as the server's types are, but let us choose the rule and the album.
data Conversation {
  level: Level,
  rule: Steps,
  album: List<Page>,
  question: Pattern? = none,
  experiments_left: Size = 0,
}

data Village {
  conversation: Conversation,
  field: Pattern,
  crop: Int = 20,
  history: List<Ending> = [],
}

data State is store.Tables { village: Village? = none }

State is saved_state.Stored {
  fn rules(_before: State, _after: State, edit _tx: saved_state.Tx) {}
}

// The last of the patterns is left in the field, for tonight.
fn save_game(folder: Path, rule: [Operation], patterns: [Pattern], question: Pattern?) {
  last = patterns.size - 1
  album = patterns[..last].map(pattern => Page { pattern, reply: apply_all(rule, pattern) })
  conversation = Conversation { level: 7, rule, album, question }
  game = Village { conversation, field: patterns[last] }
  saves = saved_state.Database<State>.new()
  with saved_state.Store = saves.open_in(folder) {
    saves.change(rules.no_caller(), (saved, _) => saved.village = game)
    saves.close()
  }
}

// The time includes `errands`, which are lines to send before going to bed.
fn time_night(
  rule: [Operation],
  patterns: [Pattern],
  expected: Str,
  errands: Str = "",
  question: Pattern? = none,
) {
  night = patterns.size
  save_game("games/{night}", rule, patterns, question)
  with_server(["--data", "games/{night}"], port => {
    socket = net.connect("127.0.0.1", port)
    start = Clock.monotonic()
    socket.add("ann\n{errands}sleep\nquit\n".bytes)
    screens = read_to_end(socket)
    elapsed = Clock.monotonic() - start

    if not screens.contains(expected) { panic("the server never sent {expected}") }
    Console.print("night {night} took {elapsed}")
    if elapsed >= 1s { panic("a night has to take under a second") }
  })
}

// Work takes no time in a scene, so only here can lines arrive while the visitors are thinking.
fn mow_during_night(rule: [Operation], patterns: [Pattern]) {
  save_game("games/order", rule, patterns, none)
  with_server(["--data", "games/order"], port => {
    ann = net.connect("127.0.0.1", port)
    bo = net.connect("127.0.0.1", port)
    _ = ask(bo, "bo", "Welcome")
    _ = ask(ann, "ann\nsleep", "goes to bed")
    bo.add("sleep\n".bytes)
    _ = ask(ann, "", "2 of 2 asleep")

    // Her words come back at once, even at night, which shows that her lines have reached the
    // server.
    _ = ask(ann, "say now\n{"look\n".repeat(5)}mow a1", "<ann> now")
    if not ask(bo, "rake a1\nsay done", "<bo> done").contains("* ann mows a1.") {
      panic("a later route was driven first")
    }
  })
}

fn pair(edit rng: Rng) -> Pattern {
  (west, line) = (rng.below(8), rng.below(9))
  Pattern.drawn_by((column, row) => row == line and west <= column <= west + 1)
}

// Box fills the field from a diagonal, and finding the shapes in a full field is the costliest
// step. All eight theories fit, so each is worked out on every page.
fn time_full_board() {
  var errands = ""
  for third in ["box", "largest"] {
    for fourth in ["box", "largest"] {
      for fifth in ["box", "largest"] { errands += "pin box box {third} {fourth} {fifth}\n" }
    }
  }

  errands += "pin box box box box smallest\nboard\nlook\nmow a1\ntrace 8 29\nunpin 1\n"
  diagonals = List.filled(30, Pattern.drawn_by((column, row) => column == row))
  time_night(List.filled(5, Operation.box), diagonals, expected: "Still standing", errands: errands)
}

fn main() {
  // Prune erases a pair of squares, so every reply is empty, and tens of thousands of theories fit.
  rule: Steps = [:prune, :turn, :slide, :twin, :grow]
  var rng = random.new(1)
  pairs = List.filled_by(29, _ => pair(edit rng))
  time_night(rule, pairs[..28], expected: "no fair question yet")
  time_night(rule, pairs, expected: "Their question")
  mow_during_night(rule, pairs[..28])

  // An older save's question, which this album doesn't settle, leaves all 200 others to be tried.
  block = Pattern.drawn_by((column, row) => 2 <= column <= 4 and 1 <= row <= 3)
  time_night(
    rule,
    pairs[..27],
    expected: "no fair question yet",
    errands: "later\n",
    question: block,
  )
  time_full_board()
}
