import ./reader { Scene, Sitter }
import ./rules/food { Food, Pudding, Sandwich }
import ./rules/samplers { Sampler }
import ./rules/seating { Seat }

test "a pudding that ends at an empty place is reported there" {
  monday = Sampler.nursery.monday()
  var chairs = copy monday.chairs
  chairs.swap(0, 1)
  chairs[0].is_absent = true

  // Cora and Fred would take the pudding from Bert's place.
  for seat in [2, 5] { chairs[seat].child.habit = :wants_own }

  expect of_failure(lunch.ring_bell(chairs, monday.menu_on(0)))
    == "The pudding got as far as Bert’s place, where there is nobody to eat it."
}

// All that the page would say about a table.
fn scene_of(laid: Table) -> Scene {
  Scene {
    sitters: laid.chairs.map(chair => Sitter {
      name: chair.child.name,
      age: chair.child.age(),
      words: chair.child.habit.words,
      is_unpicked: chair.is_absent,
      brought: laid.menu.packed[chair.child.height].label,
    }),
    plates: laid.plates.map(served => served.label()),
    pudding: laid.menu.pudding.label,
    price: laid.menu.price.label,
  }
}

fn compare_with_reader(before: Table, seat: Seat) {
  var after = copy before, scene = scene_of(before)
  outcome = after.take_turn(seat)
  expected = scene.take_turn(seat)
  expect of_turn(Turn { seat, outcome, before, after }) == expected
  expect scene_of(after) == scene
}

test "each habit, and a copy of it, does what its words say, with each food on each plate" {
  set_time_limit(120s)
  habit = each(Habit.all)
  monday = Sampler.nursery.monday()
  foods = Sandwich.all.map(it => Food.sandwich(it)) + Pudding.all.map(it => Food.pudding(it))
  for seat in seating.seats {
    var chairs = copy monday.chairs
    chairs.swap(1, 4)
    chairs[2].is_absent = true
    for other in seating.seats {
      chairs[other].child.habit = if other == seat { habit } else { :copies }
    }

    for served in foods {
      for place in 0..seating.place_count {
        var laid = Table.laid(chairs, monday.menus[seat])
        laid.plates[place] = served
        compare_with_reader(laid, seat)
        compare_with_reader(laid, (seat + 1) % seating.seat_count)
      }
    }
  }
}

test "a child who has the only jam says that there's no more" {
  monday = Sampler.nursery.monday()
  var laid = Table.laid(monday.chairs, monday.menus[0])

  // Bert had the strawberry jam, and Edie has the plum.
  laid.plates[1] = :sandwich(:egg)
  expect laid.offer(4) is none
  compare_with_reader(laid, 4)
}

test "any turn at any table goes as its words say" (laid: Table) {
  for seat in seating.seats { compare_with_reader(laid, seat) }
}
