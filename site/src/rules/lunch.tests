import ./food { Sandwich }
import ./seating { Chair, Child, Habit }

// From the smallest child to the biggest.
fn chairs_with(habits: [Habit; 6]) -> Seating {
  var chairs: Seating = [Chair { child: Child { name: "Ada", height: 0, habit: :copies } }; 6]
  for seat in 0..6 {
    chairs[seat].child = Child { name: "Ada", height: seat, habit: habits[seat] }
  }

  chairs
}

const mixed = chairs_with([
  :passes_crusts, :passes_crusts, :takes_jam, :trades_smaller, :reaches_past, :swaps_across,
])

fn menu_for(price: Sandwich) -> Menu {
  Menu {
    pudding: :blancmange,
    price,
    packed: [:cheese, :egg, :cress, :sardine, :plum, :strawberry],
  }
}

test "a lunch that feeds nobody goes twice round the table" {
  lunch = ring_bell(mixed, menu_for(:egg))
  expect lunch.eater is none
  expect lunch.turns.map(turn => turn.outcome) == [
    :swapped(1), :swapped(2), :swapped(4), :swapped(0), :refused, :swapped(0),
    :kept, :kept, :swapped(0), :swapped(0), :refused, :swapped(0),
  ]
  expect lunch.last.plates.map(food => food.label())
    == ["sardine", "cress", "strawberry jam", "plum jam", "cheese", "egg", "blancmange"]
}

test "lunch ends as soon as a child has the pudding" {
  lunch = ring_bell(mixed, menu_for(:cheese))
  expect lunch.eater == 4 and lunch.turns.size == 5
}

test "an empty seat fetches the pudding, and a child who takes jam gets it from there" {
  var chairs = copy mixed
  chairs[4].is_absent = true
  lunch = ring_bell(chairs, Menu { ..menu_for(:cheese), pudding: :roly_poly })
  expect lunch.turns[4].outcome == :swapped(6)
  expect lunch.eater == 2 and lunch.turns.size == 9
}
