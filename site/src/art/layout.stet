// Where things are on the cloth, measured in stitches from its top left corner.
import math { tau }
import ../rules/seating { Place, Seat, place_count }

pub const cloth_width = 196
pub const cloth_height = 174

pub data Point { x: F64, y: F64 }

pub const middle = Point { x: 98.0, y: 78.0 }
pub const table_radius = 42.0
pub const plate_radius = 9.0
const plates_radius = 30.0

// A child, their name and the words of their habit fit in a box of this size.
pub const seat_width = 40
pub const seat_height = 46

// The top left corner of a seat's box.
pub table seat_corner(seat: Seat) -> (Int, Int) {
  0 => (136, 16)
  1 => (143, 65)
  2 => (110, 113)
  3 => (46, 113)
  4 => (13, 65)
  5 => (20, 16)
}

// The middle of whoever sits at a place, or of the seventh's empty chair.
pub fn chair_at(place: Place) -> Point {
  seat = Seat.of(place) else return Point { x: middle.x, y: 24.0 }
  (x, y) = seat_corner(seat)
  Point { x: F64(x + seat_width / 2), y: F64(y + seat_height / 2) }
}

// The seat whose box or plate a point is in.
pub fn seat_under(point: Point) -> Seat? {
  seating.seats.first_where(seat => {
    (x, y) = seat_corner(seat)
    is_in_box = F64(x) <= point.x < F64(x + seat_width) and F64(y) <= point.y < F64(y + seat_height)
    is_in_box or point.distance_to(plate_at(seat)) <= plate_radius
  })
}

// How far round the table a place is, in turns from the top, which is where the seventh place is.
pub fn bearing(place: F64) -> F64 { (place + 1.0) / F64(place_count) }

pub fn round_table(place: F64, radius: F64) -> Point {
  angle = tau * bearing(place)
  Point { x: middle.x + radius * angle.sin(), y: middle.y - radius * angle.cos() }
}

// Plates are centered on a hole of the linen, so that their food lines up with its weave.
pub fn plate_at(place: Place) -> Point {
  exact = round_table(F64(place), plates_radius)
  Point { x: exact.x.round(), y: exact.y.round() }
}

pub fn Point.distance_to(self, other: Point) -> F64 { (other.x - @x).hypot(other.y - @y) }

expect plate_at(6) == Point { x: 98.0, y: 48.0 }
expect plate_at(0) == Point { x: 121.0, y: 59.0 }
