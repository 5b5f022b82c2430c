// Reads what players type.

pub const max_name_size = 16

pub type Command = say(Text) | quit

// Why a line isn't a command.
pub type Mistake = unprintable | unknown_command(Text) | usage(Text)

pub Mistake is Shown {
  fn text(self) -> Text {
    match self {
      :unprintable => "Please send plain text."
      :unknown_command(word) => "There's no command \"{word}\". Type help for the list."
      :usage(example) => "Write it like this: {example}"
    }
  }
}

// Everyone sees a name, so it mustn't be able to pass for anything else.
pub fn parse_name(line: [u8]) -> Text? {
  name = try line.trim().utf8()
  is_plain = name.bytes.all(byte => byte.is_letter() or byte.is_digit())
  if is_plain and 1 <= name.size <= max_name_size { name } else { none }
}

pub fn parse(line: [u8]) -> Command {
  text = line.trim().utf8() else fail Mistake.unprintable

  // With a control character, one player could redraw another's screen.
  if text.chars.any(char => char.is_unsafe_to_print()) { fail Mistake.unprintable }

  (first_word, after) = text.cut(' ')
  rest = (after else "").trim()
  match first_word.lower_ascii() {
    "say" => if rest.is_empty() { fail Mistake.usage("say hello") } else { :say(rest) }
    "quit" => alone(:quit, first_word, rest)
    else => fail Mistake.unknown_command(first_word)
  }
}

fn alone(take command: Command, word: Str, rest: Str) -> Command {
  if not rest.is_empty() { fail Mistake.usage(word) }
  command
}
