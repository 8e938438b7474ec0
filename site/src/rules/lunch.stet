// One lunch, from the bell to the pudding. It's worked out whole, and the page then plays it back.
import ./seating { Seat, Seating, seat_count, seventh_place }
import ./table { Menu, Outcome, Table, are_traded }

pub const round_count = 2
pub const most_turns = round_count * seat_count

pub data Turn { seat: Seat, outcome: Outcome, before: Table, after: Table }

// `last` is the table as the lunch left it, and `eater` is the seat of the child who got the
// pudding.
pub data Lunch { first: Table, turns: List<Turn>, last: Table, eater: Seat? }

// The seats take turns clockwise, twice round the table, or until a child has the pudding.
pub fn ring_bell(chairs: Seating, menu: Menu) -> Lunch {
  claim result.first == Table.laid(chairs, menu)
  claim are_in_order(result.first, result.turns, result.last)
  claim every turn in result.turns { follows_habit(turn) }

  // No sandwich ever appears or vanishes.
  claim every turn in result.turns { is_permutation(turn.after.plates, result.first.plates) }

  // Nobody eats twice, nobody has the pudding taken from them, and no lunch is cut short.
  claim if result.eater is some(seat) {
    result.last.plates[seat] is :pudding(_) and not chairs[seat].is_absent
  } else {
    result.turns.size == most_turns and every seat: Seat { not result.last.can_eat(seat) }
  }

  claim every turn in result.turns {
    every seat: Seat { not turn.before.can_eat(seat) }
  }

  claim 1 <= result.turns.size <= most_turns

  // Nobody has the pudding for nothing.
  claim if result.eater is not none { result.last.plates[seventh_place] == :sandwich(menu.price) }
  claim never panics

  first = Table.laid(chairs, menu)
  var now = copy first, turns = List<Turn>()
  while turns.size < most_turns and now.eater() is none {
    seat = turns.size % seat_count
    before = copy now
    outcome = now.take_turn(seat)
    turns.push(Turn { seat, outcome, before, after: now })
  }

  Lunch { first, turns, last: now, eater: now.eater() }
}

// The turns go clockwise from the first seat, and each begins where the one before it ended.
pub spec fn are_in_order(first: Table, turns: [Turn], last: Table) -> Bool {
  last == table_after(first, turns, turns.size) and every i in 0..turns.size {
    turns[i].seat == i % seat_count and turns[i].before == table_after(first, turns, i)
  }
}

spec fn table_after(first: Table, turns: [Turn], count: Int) -> Table {
  if 0 < count <= turns.size { turns[count - 1].after } else { first }
}

pub spec fn follows_habit(turn: Turn) -> Bool {
  are_traded(turn.before.plates, turn.after.plates, turn.seat, turn.outcome)
    and turn.after.chairs == turn.before.chairs
    and turn.after.menu == turn.before.menu
    and (turn.outcome == :refused) == turn.before.refuses(turn.seat)
    and every other: seating.Place {
      (turn.outcome == :swapped(other)) == turn.before.allows(turn.seat, other)
    }
}
