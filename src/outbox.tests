test "only a reply backs an outbox up, and not once it has had its last" {
  var outbox = Outbox {}
  outbox.add_news("* bo drives in.")
  outbox.add_reply(none, is_last: false)
  expect not outbox.is_backed_up()
  outbox.add_reply("bo is at e5.", is_last: false)
  expect outbox.is_backed_up()
  outbox.add_reply("Goodbye.", is_last: true)
  expect not outbox.is_backed_up()
}

test "only news counts toward falling behind, and nothing follows that" {
  var outbox = Outbox {}
  outbox.add_reply("x".repeat(max_news_size), is_last: false)
  outbox.add_news("x".repeat(max_news_size))
  expect not outbox.is_last

  for _ in 1..=2 { outbox.add_news("y") }
  outbox.add_reply("z", is_last: false)
  expect outbox.is_last and outbox.text.ends_with("x\nYou fell too far behind.\n")
}
