// Who sits where. The places are counted clockwise, and since everyone faces the middle of the
// table, the next place is on a child's left.

pub const seat_count = 6
pub const place_count = 7

pub type Seat = Int where 0 <= it < seat_count
pub type Place = Int where 0 <= it < place_count

pub const seats: [Seat; seat_count] = [0, 1, 2, 3, 4, 5]

// The pudding starts here, and nobody ever sits here.
pub const seventh_place: Place = 6

pub table Habit    | words: Str {
  takes_jam        | "takes anything with jam"
  passes_crusts    | "passes crusts left"
  passes_triangles | "passes triangles right"
  trades_smaller   | "trades only with someone smaller"
  trades_bigger    | "trades only with someone bigger"
  swaps_across     | "swaps across the table"
  reaches_past     | "reaches two places left"
  pushes_smelly    | "pushes egg and fish two places right"
  wants_own        | "wants their own lunch back"
  copies           | "copies the child on the right"
  feeds_absent     | "shares with whoever isn’t there"
}

// A child's rank by height at their table, where 0 is the smallest.
pub type Height = Int where 0 <= it < seat_count

pub data Child { name: Text, height: Height, habit: Habit }

// The page gives ages, which are easier to compare than drawings. The younger is always the
// smaller.
pub fn Child.age(self) -> Int { @height + 5 }

// A child who has been unpicked is absent, but still has a chair, a height and a habit.
pub data Chair { child: Child, is_absent: Bool = false }

pub type Seating = [Chair; seat_count]

pub fn left_of(place: Place, steps: Place) -> Place {
  if place + steps < place_count { place + steps } else { place + steps - place_count }
}

pub fn right_of(place: Place, steps: Place) -> Place {
  claim left_of(result, steps) == place

  if place >= steps { place - steps } else { place - steps + place_count }
}
