import ./helpers { mown }
import ./protocol { parse_route }

fn new_village() -> Village {
  var rng = random.new(1)
  Village(edit rng)
}

fn Village.work(edit self, route: Str) { _ = @drive(pattern.center, parse_route(route)) }

fn Village.sleep(edit self) {
  var rng = random.new(@conversation.album.size)
  _ = @pass_night(edit rng)
}

test "a square costs crop once, and raking gives it back" {
  var village = new_village()
  village.work("mow a1 d1 a1")
  village.work("mow b1 b2")
  expect village.crop_left() == 15
  village.work("rake a1 a9")
  expect village.crop_left() == 16
}

test "a route that's too costly or leaves the field mows nothing" {
  var village = new_village()
  village.work("mow a1 i1 i9")
  expect village.work("mow a5 d5") fails :short_of_crop(4, 3)
  expect village.work("mow a5 west") fails :off_field
  expect village.field.size() == 17
  village.work("mow a5 c5")
  expect village.crop_left() == 0
}

test "crop carries over and regrows, but only on a night with a visit" {
  var village = new_village()
  village.work("mow a1")
  village.sleep()
  expect village.crop == 20 and village.field == mown("")

  village.work("mow a1 i1 i9")
  village.sleep()
  expect village.crop == 9
  village.sleep()
  expect village.crop == 9
}

test "an answer takes nothing from the crop" {
  var village = new_village()
  for route in ["mow a1 i1 i9 f9", "mow a1 f1", "mow a2 f2"] {
    village.work(route)
    expect village.crop_left() == 0
    village.sleep()
  }

  for row in 1..=9 { village.work("mow a{row} i{row}") }
  expect village.field.size() == 81
  village.sleep()
  expect village.crop_left() == 6
}

test "a question can't be put off until the crop covers what's mown" {
  var village = new_village()
  for route in ["mow a1 i1 i9 f9", "mow a1 f1", "mow a2 f2"] {
    village.work(route)
    village.sleep()
  }

  village.work("mow a3 g3")
  before = village
  expect village.put_question_off() fails :too_much_mown(7, 6)
  expect village == before

  village.work("rake g3")
  village.put_question_off()
  expect village.crop_left() == 0
}

test "a new conversation has a full crop, and the history keeps the latest twenty" {
  var village = new_village()
  for ended in 1..=21 {
    for _ in 0..conversation.max_nights {
      village.work(if village.crop == max_crop { "mow a1 i1" } else { "mow a1 f1" })
      village.sleep()
    }

    expect village.crop == 20 and village.history.size == min(ended, 20)
  }
}

test "the board lasts as long as its conversation" {
  var village = new_village()
  pinned = village.pin([:turn], "ann").added
  for _ in 0..conversation.max_nights {
    expect village.sight().board.pins == [pinned]
    village.work("mow a1")
    village.sleep()
  }

  expect village.board.pins.is_empty()
  expect village.pin([:turn], "bo").added.number == 1
}
