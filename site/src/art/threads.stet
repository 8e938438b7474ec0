// The curves along which food travels, and so the threads that it leaves.
import ../rules/food { Food }
import ../rules/lunch { Turn }
import ../rules/seating { Place, seventh_place }
import ./layout { Point, plate_at }

// A quadratic Bézier curve.
pub data Curve { start: Point, control: Point, end: Point }

pub data Journey { served: Food, from: Place, to: Place }

pub fn journeys(turn: Turn) -> List<Journey> {
  :swapped(other) = turn.outcome else return []
  [
    Journey { served: turn.before.plates[turn.seat], from: turn.seat, to: other },
    Journey { served: turn.before.plates[other], from: other, to: turn.seat },
  ]
}

// A thread swings through the bare middle of the table. It keeps to one side, so that the two
// halves of a swap pass each other, and later turns swing wider, so that they don't hide earlier
// ones.
pub fn curve_between(from: Place, to: Place, turn_index: Int) -> Curve {
  (start, end) = (plate_at(from), plate_at(to))
  inward = between(between(start, end, 0.5), layout.middle, 1.1)
  swing = (5.0 + F64(turn_index)) / start.distance_to(end)
  control = Point {
    x: inward.x + (end.y - start.y) * swing,
    y: inward.y - (end.x - start.x) * swing,
  }

  Curve { start, control, end }
}

pub fn Curve.first_part(self, share: F64) -> Curve {
  control = between(@start, @control, share)
  Curve { start: @start, control, end: between(control, between(@control, @end, share), share) }
}

pub fn Curve.path(self) -> Text { "M{pair(@start)}Q{pair(@control)} {pair(@end)}" }

fn pair(point: Point) -> Text { "{point.x.to_fixed(1)},{point.y.to_fixed(1)}" }

fn between(a: Point, b: Point, share: F64) -> Point {
  Point { x: a.x + (b.x - a.x) * share, y: a.y + (b.y - a.y) * share }
}

// How far food has come, partway through a turn. It rests at each end, so that the eye can keep up.
pub fn traveled(progress: F64) -> F64 {
  moving = ((progress - 0.18) / 0.64).clamp(0.0, 1.0)
  moving * moving * (3.0 - 2.0 * moving)
}

// Where the food that began a turn at `place` is now. One that's refused sets off and comes back.
pub fn position(turn: Turn, turn_index: Int, place: Place, progress: F64) -> Point {
  share = traveled(progress)
  if turn.outcome == :refused and place == turn.seat {
    return between(plate_at(place), plate_at(seventh_place), 2.4 * share * (1.0 - share))
  }

  journey = journeys(turn).first_where(journey => journey.from == place) else return plate_at(place)
  curve_between(place, journey.to, turn_index).first_part(share).end
}
