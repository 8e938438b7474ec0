// The table at one moment of a lunch, and what each habit does there.
import ./food { Food, Pudding, Sandwich }
import ./seating {
  Habit, Place, Seat, Seating, left_of, right_of, place_count, seat_count, seventh_place,
}

// One day's food. The pudding is given up for `price`, and `packed` has the sandwich that each
// child brings, from the smallest child to the biggest.
pub data Menu { pudding: Pudding, price: Sandwich, packed: [Sandwich; seat_count] }

pub type Plates = [Food; place_count]

pub data Table { chairs: Seating, menu: Menu, plates: Plates }

// How a turn ends. Only the seventh place ever refuses.
pub type Outcome = swapped(Place) | refused | kept

pub fn Table.laid(chairs: Seating, menu: Menu) -> Table {
  claim result.chairs == chairs and result.menu == menu
  claim result.plates[seventh_place] == :pudding(menu.pudding)
  claim every seat: Seat {
    result.plates[seat] == :sandwich(menu.packed[chairs[seat].child.height])
  }

  var plates: Plates = [Food.pudding(menu.pudding); place_count]
  for seat in 0..seat_count {
    plates[seat] = :sandwich(menu.packed[chairs[seat].child.height])
  }

  Table { chairs, menu, plates }
}

// The rule of swapping, as the page explains it. It's kept apart from the code below, which is
// proved to agree with it.
pub spec fn Table.allows(self, seat: Seat, other: Place) -> Bool {
  @is_offered(seat, other) and (other != seventh_place or @plates[seat] == :sandwich(@menu.price))
}

pub spec fn Table.refuses(self, seat: Seat) -> Bool {
  @is_offered(seat, seventh_place) and @plates[seat] != :sandwich(@menu.price)
}

spec fn Table.is_offered(self, seat: Seat, other: Place) -> Bool {
  held = @plates[seat]
  child = @chairs[seat].child
  habit = if child.habit == :copies and seat > 0 {
    @chairs[seat - 1].child.habit
  } else {
    child.habit
  }

  match habit {
    :passes_crusts => held.shape() == :crusted and steps_left(seat, other) == 1
    :passes_triangles => held.shape() == :triangle and steps_left(other, seat) == 1
    :pushes_smelly => held.is_smelly() and steps_left(other, seat) == 2
    :reaches_past => steps_left(seat, other) == 2
    :swaps_across => seat + other == 5
    else => @would_do(habit, seat, other) and every rival: Place {
      if @would_do(habit, seat, rival) { steps_left(seat, other) <= steps_left(seat, rival) }
    }
  }
}

spec fn steps_left(from: Place, to: Place) -> Int {
  if to >= from { to - from } else { to - from + 7 }
}

spec fn Table.would_do(self, habit: Habit, seat: Seat, other: Place) -> Bool {
  height = @chairs[seat].child.height
  other != seat and match habit {
    :takes_jam => @plates[other].has_jam()
    :trades_smaller => other != seventh_place and @chairs[other].child.height < height
    :trades_bigger => other != seventh_place and @chairs[other].child.height > height
    :wants_own => @plates[other] == :sandwich(@menu.packed[height])
    :feeds_absent => other == seventh_place or @chairs[other].is_absent
    else => false
  }
}

// Plays one seat's turn.
pub fn Table.take_turn(edit self, seat: Seat) -> Outcome {
  // A swap happens exactly when the habit allows it.
  claim every other: Place {
    (result == :swapped(other)) == (old self).allows(seat, other)
  }

  claim (result == :refused) == (old self).refuses(seat)
  claim are_traded(old @plates, @plates, seat, result)
  claim is_permutation(@plates, old @plates)
  claim @chairs == old @chairs and @menu == old @menu

  // Whatever the habits say, the seventh place parts with its plate for nothing but its price.
  claim @plates[seventh_place] == (old @plates)[seventh_place]
    or @plates[seventh_place] == :sandwich(@menu.price)

  other = @offer(seat) else return :kept
  if other == seventh_place and @plates[seat] != :sandwich(@menu.price) { return :refused }
  @plates.swap(seat, other)
  :swapped(other)
}

// A swap exchanges two plates and leaves the rest, and any other turn changes nothing.
pub spec fn are_traded(before: Plates, after: Plates, seat: Seat, outcome: Outcome) -> Bool {
  :swapped(other) = outcome else return after == before
  after[seat] == before[other] and after[other] == before[seat] and every place: Place {
    place == seat or place == other or after[place] == before[place]
  }
}

// The habit that a seat acts by. The first seat has nobody on its right, so a child who copies
// there has nothing to copy.
pub fn Table.habit_at(self, seat: Seat) -> Habit {
  own = @chairs[seat].child.habit
  if own == :copies and seat > 0 { @chairs[seat - 1].child.habit } else { own }
}

// The place that a seat would hold its plate out to, if it were its turn.
pub fn Table.offer(self, seat: Seat) -> Place? {
  held = @plates[seat]
  match @habit_at(seat) {
    :passes_crusts if held.shape() == :crusted => left_of(seat, 1)
    :passes_triangles if held.shape() == :triangle => right_of(seat, 1)
    :pushes_smelly if held.is_smelly() => right_of(seat, 2)
    :passes_crusts | :passes_triangles | :pushes_smelly | :copies => none
    :reaches_past => left_of(seat, 2)
    :swaps_across => seat_count - 1 - seat
    :takes_jam | :trades_smaller | :trades_bigger | :wants_own | :feeds_absent => @look_left(seat)
  }
}

fn Table.look_left(self, seat: Seat) -> Place? {
  for steps in 1..place_count {
    other = left_of(seat, steps)
    if @is_sought(seat, other) { return other }
  }

  none
}

fn Table.is_sought(self, seat: Seat, other: Place) -> Bool {
  height = @chairs[seat].child.height
  match @habit_at(seat) {
    :takes_jam => @plates[other].has_jam()
    :trades_smaller => @chairs.get(other) is some(chair) and chair.child.height < height
    :trades_bigger => @chairs.get(other) is some(chair) and chair.child.height > height
    :wants_own => @plates[other] == :sandwich(@menu.packed[height])
    :feeds_absent => @chairs.get(other)?.is_absent else true
    else => false
  }
}

// The child who has the pudding. An absent child can hold it, but can't eat it.
pub fn Table.eater(self) -> Seat? {
  claim if result is some(seat) {
    @can_eat(seat)
  } else {
    every seat: Seat { not @can_eat(seat) }
  }

  for seat in 0..seat_count {
    if @plates[seat] is :pudding(_) and not @chairs[seat].is_absent { return seat }
  }

  none
}

pub spec fn Table.can_eat(self, seat: Seat) -> Bool {
  @plates[seat] is :pudding(_) and not @chairs[seat].is_absent
}
