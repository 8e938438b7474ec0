import ./food

// Everyone offers to the nearest empty place on their left, and each day the pudding costs the next
// child's sandwich, beginning with the biggest child's.
fn obliging_week() -> Week {
  packed: [food.Sandwich; 6] = [:strawberry, :plum, :egg, :sardine, :cress, :cheese]
  var children = [Child { name: "Ada", height: 0, habit: :feeds_absent }; 6]
  var menus = [Menu { pudding: :pie, price: :egg, packed }; 6]
  for i in 0..6 {
    children[i].height = i
    menus[i].price = packed[5 - i]
  }

  Week(children, menus)
}

test "an unpicked child's seat can't be moved, from either side" {
  var week = obliging_week()
  expect week.serve()
  expect week.chairs.map(chair => chair.is_absent) == [false, false, false, false, false, true]
  expect not week.swap_seats(5, 0)
  expect not week.swap_seats(0, 5)
  expect week.swap_seats(0, 1)
  expect week.chairs.map(chair => Int(chair.child.height)) == [1, 0, 2, 3, 4, 5]
}

test "taking a lunch back restores the moment before its bell" {
  var week = obliging_week()
  monday = copy week
  expect week.serve()
  expect week.swap_seats(0, 1)
  tuesday = copy week
  expect week.serve()
  week.take_back(2)
  expect week.day() == 2
  week.take_back(1)
  expect week == tuesday
  week.take_back(0)
  expect week == monday
}
