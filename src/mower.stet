// How a mower follows a route, and what it leaves behind. Mowers never block each other.
import ./pattern { Direction, Pattern, Square }

// What the mower does to the squares that it crosses. A rake stands mown barley up again.
pub type Work = drive | mow | rake

pub type Distance = Int where 1 <= it < pattern.side
pub type Leg = head(Direction, Distance) | steer_to(Square)

// The mower goes to `start` without touching the crop, and works from there along the legs.
pub data Stroke { work: Work, start: Square? = none, legs: List<Leg> = [] }

pub data Trip { field: Pattern, end: Square }

// Returns none if the route leaves the field.
pub fn follow(route: [Stroke], start: Square, field: Pattern) -> Trip? {
  claim never panics
  claim terminates

  var trip = Trip { field, end: start }
  for stroke in route {
    trip.enter(stroke.start else trip.end, stroke.work)
    for leg in stroke.legs {
      goal = try leg.end_from(trip.end)
      while trip.end != goal {
        decreases (goal.column - trip.end.column).abs() + (goal.row - trip.end.row).abs()

        trip.enter(step_toward(trip.end, goal), stroke.work)
      }
    }
  }

  trip
}

fn Trip.enter(edit self, square: Square, work: Work) {
  @end = square
  match work {
    :drive => {}
    :mow => @field.set(square, true)
    :rake => @field.set(square, false)
  }
}

fn Leg.end_from(self, start: Square) -> Square? {
  match self {
    :head(direction, distance) =>
      Square.at(start.column + direction.columns * distance, start.row + direction.rows * distance)
    :steer_to(goal) => goal
  }
}

// Goes diagonally until it's in line with the goal, and then straight.
fn step_toward(from: Square, goal: Square) -> Square {
  Square {
    column: from.column + (goal.column - from.column).sign(),
    row: from.row + (goal.row - from.row).sign(),
  }
}
