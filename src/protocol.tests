expect parse("try Mirror, then grow") == :try_theory([:mirror, :grow])
expect parse("TRY MIRROR, THEN GROW") == :try_theory([:mirror, :grow])
expect parse("try then") fails :usage(_)
expect parse("try mirror spin") fails :unknown_operation("spin")
expect parse("ops outline") == :demonstrate(:outline)
expect parse(" album  3 ") == :album(3)
expect parse("album last") fails :usage(_)
expect parse([0xff]) fails :unprintable

test "nothing that a player says can hold a control character" (words: List<u8>) {
  command = parse(concat(["say ", words])) catch _ { return }
  expect command is :say(said) and said.bytes.all(byte => byte >= ' ' and byte != 0x7f)
}
