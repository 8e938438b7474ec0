// Hints, which are found by trying every seating that's still possible.
import ./lunch { ring_bell }
import ./seating { Seat, Seating, seat_count }
import ./week { Week, keeps_absences }

pub type Advice = ring | change_seats(from: Seat, to: Seat)

// One step toward the nearest seating that gets someone the pudding. Each step puts another child
// in the right seat, so following them always ends at the bell.
pub fn advise(today: Week) -> Advice? {
  // A hint never sends the player to a lunch that fails, or to a seat that can't be moved.
  claim if result == Advice.ring { today.lunch().eater is not none }
  claim if result is some(:change_seats(from, to)) {
    from != to and not today.chairs[from].is_absent and not today.chairs[to].is_absent
  }

  goals = winning_seatings(today, 0)
  goal = try goals.min_by(chairs => misplaced(today.chairs, chairs).size)
  to = misplaced(today.chairs, goal).first() else return Advice.ring
  from = today.chairs.find(goal[to]) else panic("every seating has the same chairs")
  Advice.change_seats(from, to)
}

// The children before the seat `settled` stay where they are.
fn winning_seatings(today: Week, settled: Seat) -> List<Seating> {
  claim every chairs in result {
    ring_bell(chairs, today.menu_on(today.day())).eater is not none
      and keeps_absences(today.chairs, chairs)
      and keeps_absences(chairs, today.chairs)
  }

  if settled == seat_count - 1 {
    return if today.lunch().eater is none { [] } else { [today.chairs] }
  }

  var found = winning_seatings(today, settled + 1)
  for other in settled + 1..seat_count {
    var moved = copy today
    if moved.swap_seats(settled, other) { found.append(winning_seatings(moved, settled + 1)) }
  }

  found
}

fn misplaced(chairs: Seating, goal: Seating) -> List<Seat> {
  seating.seats.filter(seat => chairs[seat] != goal[seat])
}
