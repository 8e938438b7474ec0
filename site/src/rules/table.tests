import ./seating { Chair, Child, Height }

// Six children with one habit. Clockwise, their heights are 2, 5, 0, 3, 1 and 4, and they have egg,
// cheese, strawberry jam, sardine, plum jam and cress.
fn table_of(habit: Habit, pudding: Pudding = :blancmange, price: Sandwich = :cheese) -> Table {
  heights: [Height; 6] = [2, 5, 0, 3, 1, 4]
  var chairs: Seating = [Chair { child: Child { name: "Ada", height: 0, habit } }; 6]
  for seat in 0..6 { chairs[seat].child.height = heights[seat] }

  Table.laid(chairs, Menu {
    pudding,
    price,
    packed: [:strawberry, :plum, :egg, :sardine, :cress, :cheese],
  })
}

// The place that each seat would offer to, or a dash for none.
fn offers(laid: Table) -> Text {
  var found = ""
  for seat in 0..6 {
    found.add(if laid.offer(seat) is some(place) { "{place}" } else { "-" })
  }

  found
}

expect offers(table_of(:takes_jam)) == "224422"
expect offers(table_of(:takes_jam, pudding: :tart)) == "224466"
expect offers(table_of(:passes_crusts)) == "-2-45-"
expect offers(table_of(:passes_triangles)) == "6-1--4"
expect offers(table_of(:trades_smaller)) == "22-420"
expect offers(table_of(:trades_bigger)) == "1-3551"
expect offers(table_of(:swaps_across)) == "543210"
expect offers(table_of(:reaches_past)) == "234560"
expect offers(table_of(:pushes_smelly)) == "5--1--"
expect offers(table_of(:feeds_absent)) == "666666"

test "a child wants their own lunch only once it has gone" {
  var laid = table_of(:wants_own)
  expect offers(laid) == "------"
  laid.plates.swap(1, 4)
  expect offers(laid) == "-4--1-"
}

test "a copier borrows the habit on the right, and uses it on their own plate" {
  var laid = table_of(:copies)
  laid.chairs[2].child.habit = :passes_crusts
  laid.chairs[5].child.habit = :swaps_across
  expect offers(laid) == "---4-0"
}

test "an unpicked child is someone who isn't there" {
  var laid = table_of(:feeds_absent)
  laid.chairs[3].is_absent = true
  expect offers(laid) == "333666"
}

test "an empty seat trades as its child did" (habit: Habit, seat: Seat) {
  if habit == :feeds_absent { return }
  var laid = table_of(habit)
  laid.chairs[seat].is_absent = true
  expect offers(laid) == offers(table_of(habit))
}

test "the pudding is given up for one sandwich only" {
  var wrong = table_of(:passes_triangles, price: :cress)
  expect wrong.take_turn(0) == :refused
  expect wrong.eater() is none

  var right = table_of(:passes_triangles, price: :egg)
  expect right.take_turn(0) == :swapped(6)
  expect right.plates[6] == :sandwich(:egg) and right.eater() == 0

  right.chairs[0].is_absent = true
  expect right.eater() is none
}
