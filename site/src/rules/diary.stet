// A week in the form that's saved. It's read back by playing it again, so even a diary that was
// edited by hand can only give a week that a player could have reached.
import ./seating { Seat, Seating, seat_count }
import ./week { Week, are_same_children, have_own_heights, keeps_absences }

// The children's heights in seat order, for each lunch that was served and then for today.
pub type Diary = List<List<Int>>

pub fn written(played: Week) -> Diary {
  claim is_diary_of(played, result)

  played.served.map(served => heights(served.chairs)) + [heights(played.chairs)]
}

fn heights(chairs: Seating) -> List<Int> { chairs.map(chair => Int(chair.child.height)) }

// What to save in place of `saved`, for a tab that last read `seen` and has played on to `played`.
// Those first two differ if the tab has missed another's save.
pub fn updated(saved: Diary, seen: Diary, played: Diary) -> Diary {
  claim result == saved or result == played

  // A lunch is never erased by a tab that hasn't seen it.
  claim every day in 0..saved.size - 1 {
    has_lunch(seen, day, saved[day]) or has_lunch(result, day, saved[day])
  }

  // A tab that has seen them all always gets its way.
  claim result == played or any day in 0..saved.size - 1 { not has_lunch(seen, day, saved[day]) }

  for day in 0..saved.size - 1 {
    if day >= seen.size - 1 or seen[day] != saved[day] { return saved }
  }

  played
}

spec fn has_lunch(entries: Diary, day: Int, order: [Int]) -> Bool {
  0 <= day < entries.size - 1 and entries[day] == order
}

spec fn is_seated_as(chairs: Seating, order: [Int]) -> Bool {
  order.size == seat_count and every seat: Seat { chairs[seat].child.height == order[seat] }
}

spec fn is_diary_of(played: Week, entries: Diary) -> Bool {
  entries.size == played.served.size + 1
    and every day in 0..entries.size { is_seated_as(chairs_on(played, day), entries[day]) }
}

spec fn chairs_on(played: Week, day: Int) -> Seating {
  if 0 <= day < played.served.size { played.served[day].chairs } else { played.chairs }
}

// A diary tells children apart by height, so no two may have the same.
spec fn is_same_table(one: Week, other: Week) -> Bool {
  one.menus == other.menus
    and are_same_children(one.chairs, other.chairs)
    and have_own_heights(one.chairs)
}

// Stops at the first entry that couldn't have happened, and keeps no part of that entry.
pub fn replayed(monday: Week, entries: Diary) -> Week {
  require monday.day() == 0
  claim result.menus == monday.menus

  // Each lunch was seated as its entry says, and the last entry is never served.
  claim result.day() == 0 or result.day() < entries.size
  claim every day in 0..result.day() { is_seated_as(result.served[day].chairs, entries[day]) }

  // The children sit as the last entry that was kept says, which is today's if all were.
  claim (result.day() == entries.size - 1 and is_seated_as(result.chairs, entries[result.day()]))
    or (result.day() > 0 and is_seated_as(result.chairs, entries[result.day() - 1]))
    or result == monday

  // An honest diary gives back the whole of its week.
  claim every honest: Week {
    if is_same_table(monday, honest) and is_diary_of(honest, entries) { result == honest }
  }

  var played = copy monday
  for day, order in entries {
    // Each entry so far has served a lunch, unless it was the last.
    invariant played.day() == if day > 0 and day == entries.size { day - 1 } else { day }
    invariant every honest: Week {
      if is_same_table(monday, honest) and is_diary_of(honest, entries) {
        leads_to(played, honest) and (day < entries.size or played == honest)
      }
    }

    prove every honest: Week {
      if leads_to(played, honest) { can_be_reached(played.chairs, chairs_on(honest, day)) }
    } by {
      next_seating_can_be_reached(played, honest)
    }

    var next = arranged(played, order) else break
    if day < entries.size - 1 and not next.serve() { break }
    played = next
  }

  played
}

// This is none if the order doesn't name each child once, or moves an empty seat.
fn arranged(played: Week, order: [Int]) -> Week? {
  claim if result is some(moved) {
    is_seated_as(moved.chairs, order)
      and moved.served == played.served
      and moved.menus == played.menus
  }

  claim every goal: Seating {
    if is_seated_as(goal, order) and can_be_reached(played.chairs, goal) {
      result is some(moved) and moved.chairs == goal
    }
  }

  if order.size != seat_count { return none }
  var moved = copy played
  for to in 0..seat_count {
    invariant every goal: Seating {
      if is_seated_as(goal, order) and can_be_reached(played.chairs, goal) {
        can_be_reached(moved.chairs, goal)
          and every seat in 0..to { moved.chairs[seat] == goal[seat] }
      }
    }

    // Whoever has been seated already can't be named again.
    from = to + try moved.chairs[to..].find_where(chair => chair.child.height == order[to])
    if from != to and not moved.swap_seats(from, to) { return none }
  }

  moved
}

// Whether changes of seats can turn one seating into the other.
spec fn can_be_reached(chairs: Seating, goal: Seating) -> Bool {
  have_own_heights(chairs)
    and have_own_heights(goal)
    and keeps_absences(chairs, goal)
    and every seat: Seat {
      any from: Seat { chairs[from] == goal[seat] }
    }
}

spec fn leads_to(earlier: Week, later: Week) -> Bool {
  is_same_table(earlier, later)
    and earlier.served.size <= later.served.size
    and every day in 0..earlier.served.size { earlier.served[day] == later.served[day] }
}

proof fn children_pair_off(a: Seating, b: Seating) {
  require are_same_children(a, b) and have_own_heights(a)
  claim every seat: Seat {
    any from: Seat { a[from].child == b[seat].child }
  }

  claim have_own_heights(b)
}

proof fn next_seating_can_be_reached(earlier: Week, later: Week) {
  claim if leads_to(earlier, later) {
    can_be_reached(earlier.chairs, chairs_on(later, earlier.served.size))
  }

  if leads_to(earlier, later) {
    children_pair_off(earlier.chairs, chairs_on(later, earlier.served.size))
  }
}
