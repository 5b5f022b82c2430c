// What players are shown of the game.
import ./pattern { Pattern, Square }
import ./picture { Panel, side_by_side }
import ./village { Refusal, Village }

const max_listed_squares = 10

pub fn field(village: Village, own_mower: Square, mowers: [Square]) -> Text {
  conversation = village.conversation
  heading = "Level {conversation.level}, day {conversation.album.size + 1}. {crop(village)}"
  today = Panel { title: "Today's field", pattern: village.field, own_mower, mowers }
  "{heading}\n{side_by_side([today])}"
}

fn crop(village: Village) -> Text {
  left = village.crop_left() else return "An answer costs no crop."
  "Crop left: {left}."
}

pub fn refusal(reason: Refusal) -> Text {
  match reason {
    :off_field => "That route leaves the field, so your mower stays put."
    :short_of_crop(needed, left) =>
      "That takes {needed} crop, and the village has {left} left. Raking gives some back."
  }
}

// Tells the others what a player did. Returns none if it left the field as it was.
pub fn work_news(name: Str, before: Pattern, village: Village) -> Text? {
  mown = village.field.squares().filter(square => not before.has(square))
  raked = before.squares().filter(square => not village.field.has(square))
  var deeds = List<Text>()
  if not mown.is_empty() { deeds.push("mows {list_squares(mown)}") }
  if not raked.is_empty() { deeds.push("rakes {list_squares(raked)}") }
  if deeds.is_empty() { none } else { "* {name} {deeds.join(" and ")}. {crop(village)}" }
}

fn list_squares(squares: [Square]) -> Text {
  if squares.size > max_listed_squares { return "{squares.size} squares" }
  squares.map(square => "{square}").join(" ")
}
