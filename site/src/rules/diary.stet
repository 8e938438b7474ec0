// A week in the form that's saved. It's read back by playing it again, so even a diary that was
// edited by hand can only give a week that a player could have reached.
import ./seating { Seating, seat_count }
import ./week { Week }

// The children's heights in seat order, for each lunch that was served and then for today.
pub type Diary = List<List<Int>>

pub fn written(played: Week) -> Diary {
  played.served.map(served => heights(served.chairs)) + [heights(played.chairs)]
}

fn heights(chairs: Seating) -> List<Int> { chairs.map(chair => Int(chair.child.height)) }

// Stops at the first entry that couldn't have happened.
pub fn replayed(monday: Week, entries: Diary) -> Week {
  var played = copy monday
  for day, order in entries {
    if not arrange(edit played, order) or day == entries.size - 1 or not played.serve() { break }
  }

  played
}

fn arrange(edit played: Week, order: [Int]) -> Bool {
  if order.size != seat_count { return false }
  for to in 0..seat_count {
    from = played.chairs.find_where(chair => chair.child.height == order[to]) else return false
    if from != to and not played.swap_seats(from, to) { return false }
  }

  true
}
