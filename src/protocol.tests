expect parse("try Mirror, then grow") == :try_theory([:mirror, :grow])
expect parse("TRY MIRROR, THEN GROW") == :try_theory([:mirror, :grow])
expect parse("try then") fails :usage(_)
expect parse("try mirror spin") fails :unknown_operation("spin")
expect parse("pin mirror, then grow") == :pin([:mirror, :grow])
expect parse("pin") fails :usage("pin mirror grow")
expect parse("unpin 1 2") fails :usage(_)
expect parse("trace 2") == :trace_theory(2, none)
expect parse("trace 2  5") == :trace_theory(2, 5)
expect parse(each("trace", "trace mirror", "trace 2 last", "trace 2 5 6")) fails :usage(_)
expect parse("answer 1") == :answer(1)
expect parse("answer") fails :usage(_)
expect parse("later") == :put_question_off
expect parse("later on") fails :usage("later")
expect parse("ops outline") == :demonstrate(:outline)
expect parse(" album  3 ") == :album(3)
expect parse("album last") fails :usage(_)
expect parse([0xff]) fails :unprintable

test "nothing that a player says can hold a control character" (words: List<u8>) {
  command = parse(concat(["say ", words])) catch _ { return }
  expect command is :say(said) and said.bytes.all(byte => byte >= ' ' and byte != 0x7f)
}

test "a command means the same whichever of its letters are capitals" (capitals: u64) {
  line = each(
    "mow c3 east 2 sw rake a1 drive n",
    "look",
    "l",
    "sleep",
    "album",
    "album 3",
    "history",
    "ops",
    "ops outline",
    "try mirror, then grow",
    "pin mirror, then grow",
    "unpin 2",
    "board",
    "trace 2 5",
    "answer 1",
    "later",
    "help",
    "who",
    "quit",
  )
  mixed = List.filled_by(line.size, at => {
    if (capitals >> at) % 2 == 1 { line[at].upper_ascii() } else { line[at] }
  })

  expect parse(mixed) == parse(line)
}
