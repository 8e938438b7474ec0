import ./explorer { every_seating, explore, order_of }
import ./food
import ./samplers { Sampler }

// Everyone offers to the nearest empty place on their left, and each day the pudding costs the next
// child's sandwich, beginning with the biggest child's.
fn obliging_week() -> Week {
  packed: [food.Sandwich; 6] = [:strawberry, :plum, :egg, :sardine, :cress, :cheese]
  var children = [Child { name: "Ada", height: 0, habit: :feeds_absent }; 6]
  var menus = [Menu { pudding: :pie, price: :egg, packed }; 6]
  for i in 0..6 {
    children[i].height = i
    menus[i].price = packed[5 - i]
  }

  Week(children, menus)
}

test "an unpicked child's seat can't be moved, from either side" {
  var week = obliging_week()
  expect week.serve()
  expect week.chairs.map(chair => chair.is_absent) == [false, false, false, false, false, true]
  expect not week.swap_seats(5, 0)
  expect not week.swap_seats(0, 5)
  expect week.swap_seats(0, 1)
  expect week.chairs.map(chair => Int(chair.child.height)) == [1, 0, 2, 3, 4, 5]
}

test "taking a lunch back restores the moment before its bell" {
  var week = obliging_week()
  monday = copy week
  expect week.serve()
  expect week.swap_seats(0, 1)
  tuesday = copy week
  expect week.serve()
  week.take_back(2)
  expect week.day() == 2
  week.take_back(1)
  expect week == tuesday
  week.take_back(0)
  expect week == monday
}

// Bert is unpicked in Ada's seat, so Ada has none to go back to, and nobody comes back to Bert's.
test "a child whose own seat is an empty place makes way, and takes the seat that's left over" {
  monday = Sampler.nursery.monday()
  var week = copy monday
  expect week.swap_seats(0, 1) and week.serve()
  expect week.swap_seats(1, 3) and week.swap_seats(1, 5)
  expect order_of(week) == [1, 5, 2, 0, 4, 3]
  week.send_to_own_seats(monday.chairs)
  expect order_of(week) == [1, 0, 2, 3, 4, 5] and week.chairs[0].is_absent
}

// The seat's owner comes back and leaves another, whose owner comes back, and so on.
fn end_of_chain(muddled: Week, monday: Week, seat: Int) -> Int {
  left = muddled.chairs.find(monday.chairs[seat]) else return seat
  end_of_chain(muddled, monday, left)
}

test "from every seating on every day, all go back who can, and nobody else moves without need" {
  set_time_limit(120s)
  monday = each(Sampler.all).monday()
  for morning in explore(monday).mornings {
    for muddled in every_seating(morning.begun) {
      var sent = copy muddled
      sent.send_to_own_seats(monday.chairs)
      expect sent.served == muddled.served and order_of(sent).sorted() == [0, 1, 2, 3, 4, 5]
      for seat, chair in muddled.chairs {
        owner = monday.chairs[seat]
        is_reclaimed = not chair.is_absent and muddled.chairs.has(owner)
        if is_reclaimed { expect sent.chairs[seat] == owner }

        // At the five tables, the children begin in order of height.
        has_nowhere_to_go = muddled.chairs[chair.child.height].is_absent
        if chair.is_absent or (has_nowhere_to_go and not is_reclaimed) {
          expect sent.chairs[seat] == chair
        } else if has_nowhere_to_go {
          expect sent.chairs[end_of_chain(muddled, monday, seat)] == chair
        }
      }

      var twice = copy sent
      twice.send_to_own_seats(monday.chairs)
      expect twice == sent
    }
  }
}
