type Sender = ann | bo | cy

test "turns come first in the order that they were added" (senders: List<Sender>) {
  var lineup = Lineup()
  for sender in senders { lineup.add(sender.name, :command(:put_question_off)) }
  for at, sender in senders {
    expect lineup.first_in_line() == sender.name
    expect lineup.turn_of(sender.name)?.number == at + 1
    expect lineup.backlog_of(sender.name) == senders[at..].count(other => other == sender)
    lineup.end_turn(sender.name)
  }

  expect lineup.first_in_line() is none
}

test "a look holds no place, and a route behind it holds its own" {
  var lineup = Lineup()
  lineup.add("ann", :command(:look))
  lineup.add("bo", :command(:unpin(1)))
  lineup.add("ann", :command(protocol.parse(each("mow a1", "answer 1", "later"))))
  expect lineup.drivers_by(2).is_empty() and lineup.drivers_by(3) == ["ann"]
  expect lineup.first_in_line() == "bo" and lineup.place_of("ann") == 3
}
