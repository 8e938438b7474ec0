// Plays every possible game at a table, by the player's own moves. It shares nothing with the
// search in tools/find_picnics, whose answers it checks.
import ./advice { Advice, advise }
import ./food { Sandwich }
import ./hamper { Hamper }
import ./seating { seat_count }
import ./week { Week }
import ./samplers

pub fn order_of(of: Week) -> List<Int> { of.chairs.map(chair => Int(chair.child.height)) }

// Every seating that a player can reach today, found by making the player's own moves.
pub fn every_seating(start: Week) -> List<Week> {
  var found: List<Week> = [start], seen = Set.of([order_of(start)]), next = 0
  while next < found.size {
    for a in 0..seat_count {
      for b in 0..a {
        var moved = copy found[next]
        if moved.swap_seats(a, b) and not seen.has(order_of(moved)) {
          seen.add(order_of(moved))
          found.push(moved)
        }
      }
    }

    next += 1
  }

  found
}

pub fn hints_lead_to_the_bell(take today: Week) -> Bool {
  for _ in 0..5 {
    some(:change_seats(from, to)) = advise(today) else break
    expect today.swap_seats(from, to)
  }

  advise(today) == Advice.ring
}

// A way for a day to begin, and the week that each of its winning seatings leads to.
pub data Morning { begun: Week, seatings: Int, wins: List<Week> }

// `swappers` has the names of those who make a swap in some lunch, before they're unpicked.
pub data Explored { mornings: List<Morning>, swappers: Set<Text> }

// Two weeks that fed the same children in the same seats, and in the same order, are one morning.
pub fn explore(monday: Week) -> Explored {
  var explored = Explored { mornings: [], swappers: Set() }
  var waiting: List<Week> = [monday], seen = Set<List<(Int, Text)>>()
  while waiting.pop() is some(begun) {
    var seatings = every_seating(begun), wins = List<Week>()
    for edit tried in seatings {
      eaten = tried.lunch()
      for turn in eaten.turns {
        chair = tried.chairs[turn.seat]
        if turn.outcome is :swapped(_) and not chair.is_absent {
          explored.swappers.add(chair.child.name)
        }
      }

      if eaten.eater is not none and tried.serve() { wins.push(tried) }
    }

    for won in wins {
      fed: List<(Int, Text)> = won.served.map(served => (Int(served.eater), served.child().name))
      if not seen.has(fed) {
        seen.add(fed)
        waiting.push(won)
      }
    }

    explored.mornings.push(Morning { begun, seatings: seatings.size, wins })
  }

  explored
}

pub fn Explored.monday_wins(self) -> Int { @mornings[0].wins.size }

// Expects all that README.md's rules ask of one picnic, and of any table's menus.
pub fn check_picnic(packed: Hamper) -> Explored {
  monday = packed.monday()
  expect packed.children.map(child => child.age()) == [5, 6, 7, 8, 9, 10]
  expect Set.of(packed.children.map(child => child.name)).size == 6
  expect Set.of(packed.children.map(child => child.habit)).size == 6
  expect packed.motto.split(' ').list().size == 6
  for day, today in packed.menus {
    expect Sandwich.all.all(sandwich => today.packed.has(sandwich))
    yesterday = packed.menus.get(day - 1) else continue
    expect today.pudding != yesterday.pudding and today.price != yesterday.price
    expect today.packed != yesterday.packed
  }

  expect monday.lunch().eater is none
  explored = explore(monday)
  var orders = Set<List<Text>>()
  for morning in explored.mornings {
    (day, wins) = (morning.begun.day(), morning.wins.size)
    expect morning.seatings == [720, 120, 24, 6, 2, 1, 1][day]
    expect wins > 0 or morning.begun.is_emptied()
    if day == 0 { expect 5 * wins <= morning.seatings }
    if day is 1 | 2 { expect 4 * wins <= morning.seatings }
    if day == 6 {
      orders.add(morning.begun.served.map(served => served.child().name))
    }
  }

  expect orders.size >= 2 and explored.swappers.size == 6
  explored
}

// This was made by another search.
const saved: Str = embed "saved_weeks.txt"

test "exploring finds each of the Nursery's winning Mondays" {
  mondays =
    saved.lines().count(line => line.starts_with("nursery ") and line.words().list().size == 2)
  expect explore(samplers.Sampler.nursery.monday()).monday_wins() == mondays
}
