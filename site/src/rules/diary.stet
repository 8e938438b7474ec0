// A week in the form that's saved. It's read back by playing it again, so even a diary that was
// edited by hand can only give a week that a player could have reached.
import ./seating { Seat, Seating, seat_count }
import ./week { Week }

// The children's heights in seat order, for each lunch that was served and then for today.
pub type Diary = List<List<Int>>

pub fn written(played: Week) -> Diary {
  played.served.map(served => heights(served.chairs)) + [heights(played.chairs)]
}

fn heights(chairs: Seating) -> List<Int> { chairs.map(chair => Int(chair.child.height)) }

// What to save in place of `saved`, for a tab that last read `seen` and has played on to `played`.
// Those first two differ if the tab has missed another's save.
pub fn updated(saved: Diary, seen: Diary, played: Diary) -> Diary {
  claim result == saved or result == played

  // A lunch is never erased by a tab that hasn't seen it.
  claim every day in 0..saved.size - 1 {
    has_lunch(seen, day, saved[day]) or has_lunch(result, day, saved[day])
  }

  // A tab that has seen them all always gets its way.
  claim result == played or any day in 0..saved.size - 1 { not has_lunch(seen, day, saved[day]) }

  for day in 0..saved.size - 1 {
    if day >= seen.size - 1 or seen[day] != saved[day] { return saved }
  }

  played
}

spec fn has_lunch(entries: Diary, day: Int, order: [Int]) -> Bool {
  0 <= day < entries.size - 1 and entries[day] == order
}

spec fn is_seated_as(chairs: Seating, order: [Int]) -> Bool {
  order.size == seat_count and every seat: Seat { chairs[seat].child.height == order[seat] }
}

// Stops at the first entry that couldn't have happened, and keeps no part of that entry.
pub fn replayed(monday: Week, entries: Diary) -> Week {
  require monday.day() == 0
  claim result.menus == monday.menus

  // Each lunch was seated as its entry says, and the last entry is never served.
  claim result.day() == 0 or result.day() < entries.size
  claim every day in 0..result.day() { is_seated_as(result.served[day].chairs, entries[day]) }

  // The children sit as the last entry that was kept says, which is today's if all were.
  claim (result.day() == entries.size - 1 and is_seated_as(result.chairs, entries[result.day()]))
    or (result.day() > 0 and is_seated_as(result.chairs, entries[result.day() - 1]))
    or result == monday

  var played = copy monday
  for day, order in entries {
    // Each entry so far has served a lunch, unless it was the last.
    invariant played.day() == if day > 0 and day == entries.size { day - 1 } else { day }

    var next = arranged(played, order) else break
    if day < entries.size - 1 and not next.serve() { break }
    played = next
  }

  played
}

// This is none if the order doesn't name each child once, or moves an empty seat.
fn arranged(played: Week, order: [Int]) -> Week? {
  claim if result is some(moved) {
    is_seated_as(moved.chairs, order)
      and moved.served == played.served
      and moved.menus == played.menus
  }

  if order.size != seat_count { return none }
  var moved = copy played
  for to in 0..seat_count {
    // Whoever has been seated already can't be named again.
    from = to + try moved.chairs[to..].find_where(chair => chair.child.height == order[to])
    if from != to and not moved.swap_seats(from, to) { return none }
  }

  moved
}
