// Reads what players type.
import ./mower { Distance, Leg, Stroke, Work }
import ./operation { Operation, Steps }
import ./pattern { Direction, Square }

pub const max_name_size = 16

pub type Command =
  | drive(List<Stroke>)
  | look
  | sleep
  | album(night: Int?)
  | history
  | operations
  | demonstrate(Operation)
  | try_theory(Steps)
  | pin(Steps)
  | unpin(number: Int)
  | board
  | trace_theory(number: Int, night: Int?)
  | answer(number: Int)
  | put_question_off
  | help
  | who
  | say(Text)
  | quit

// Why a line isn't a command.
pub type Mistake =
  | unprintable
  | unknown_command(Text)
  | usage(Text)
  | bad_leg(Text)
  | bad_distance
  | unknown_operation(Text)

pub Mistake is Shown {
  fn text(self) -> Text {
    match self {
      :unprintable => "Please send plain text."
      :unknown_command(word) => "There's no command \"{word}\". Type help for the list."
      :usage(example) => "Write it like this: {example}"
      :bad_leg(word) => "\"{word}\" isn't a square, such as c4, or a direction, such as east 3."
      :unknown_operation(word) => "There's no operation \"{word}\". Type ops for the list."
      :bad_distance => "A distance is from 1 to {pattern.side - 1}."
    }
  }
}

// Everyone sees a name, so it mustn't be able to pass for anything else.
pub fn parse_name(line: [u8]) -> Text? {
  name = try line.trim().utf8()
  is_plain = name.bytes.all(byte => byte.is_letter() or byte.is_digit())
  if is_plain and 1 <= name.size <= max_name_size { name } else { none }
}

pub fn parse(line: [u8]) -> Command {
  text = line.trim().utf8() else fail Mistake.unprintable

  // With a control character, one player could redraw another's screen.
  if text.chars.any(char => char.is_unsafe_to_print()) { fail Mistake.unprintable }

  (first_word, after) = text.cut(' ')
  rest = (after else "").trim()
  match first_word.lower_ascii() {
    "drive" | "mow" | "rake" => :drive(parse_route(text.lower_ascii()))
    "look" | "l" => alone(:look, first_word, rest)
    "sleep" => alone(:sleep, first_word, rest)
    "album" if rest.is_empty() => :album(none)
    "album" => :album(rest.to_int() else fail Mistake.usage("album, or album 3"))
    "history" => alone(:history, first_word, rest)
    "ops" => if rest.is_empty() { :operations } else { :demonstrate(parse_operation(rest)) }
    "try" => :try_theory(parse_theory("try", rest))
    "pin" => :pin(parse_theory("pin", rest))
    "unpin" => :unpin(rest.to_int() else fail Mistake.usage("unpin 2"))
    "board" => alone(:board, first_word, rest)
    "trace" => parse_trace(rest) else fail Mistake.usage("trace 2, or trace 2 5")
    "answer" => :answer(rest.to_int() else fail Mistake.usage("answer 1"))
    "later" => alone(:put_question_off, first_word, rest)
    "help" | "?" => :help
    "who" => alone(:who, first_word, rest)
    "say" => if rest.is_empty() { fail Mistake.usage("say hello") } else { :say(rest) }
    "quit" => alone(:quit, first_word, rest)
    else => fail Mistake.unknown_command(first_word)
  }
}

fn alone(take command: Command, word: Str, rest: Str) -> Command {
  if not rest.is_empty() { fail Mistake.usage(word) }
  command
}

fn parse_operation(word: Str) -> Operation {
  Operation.from_name(word.lower_ascii()) else fail Mistake.unknown_operation(word)
}

// Reads "mirror grow", or "mirror, then grow" as the game itself writes it.
fn parse_theory(command: Str, text: Str) -> Steps {
  spaced = text.replace(",", " ")
  names = spaced.words().filter(word => not word.equals_no_case_ascii("then"))
  if names.is_empty() { fail Mistake.usage("{command} mirror grow") }
  names.map(name => parse_operation(name))
}

fn parse_trace(text: Str) -> Command? {
  match text.words().list() {
    [number] => :trace_theory(try number.to_int(), none)
    [number, night] => :trace_theory(try number.to_int(), try night.to_int())
    else => none
  }
}

// Reads strokes, such as "mow c3 east 2 f6 rake d3".
pub fn parse_route(text: Str) -> List<Stroke> {
  var words = text.words().list().reversed(), route = List<Stroke>()
  while words.pop() is some(first_word) {
    var stroke = Stroke {
      work: Work.from_name(first_word) else fail Mistake.unknown_command(first_word),
    }

    if words.last() is some(word) and Square.parse(word) is some(start) {
      stroke.start = start
      _ = words.pop()
    }

    while take_leg(edit words) is some(leg) { stroke.legs.push(leg) }
    route.push(stroke)
  }

  route
}

// The next word is the last in `words`. Returns none at the end of a stroke.
fn take_leg(edit words: List<Str>) -> Leg? {
  word = try words.last()
  if Work.from_name(word) is not none { return none }
  _ = words.pop()
  if Square.parse(word) is some(goal) { return :steer_to(goal) }

  direction = Direction.all.first_where(it => it.name == word or it.initials == word)
    else fail Mistake.bad_leg(word)
  number = words.last()?.to_int() else return :head(direction, 1)
  _ = words.pop()
  :head(direction, Distance.of(number) else fail Mistake.bad_distance)
}
