import ../reader { crusts, is_among, triangles }

const foods = Sandwich.all.map(it => Food.sandwich(it)) + Pudding.all.map(it => Food.pudding(it))

// From the top down, and without a pudding's stand.
fn rows_of(served: Food) -> List<List<Stitch>> {
  sewn = dish(served).filter(stitch => stitch.floss != :teal)
  List
    .filled_by(dish_height, y => sewn.filter(stitch => stitch.y == y))
    .filter(row => not row.is_empty())
}

test "a food is a triangle just if it's drawn widening steadily from a point" {
  served = each(foods)
  widths = rows_of(served).map(row => Int(row.size))
  growth = List.filled_by(widths.size - 1, y => widths[y + 1] - widths[y])
  is_drawn_so = widths[0] == 2 and growth.all(extra => extra is 0 | 2)
  expect is_drawn_so == (served.shape() == :triangle)
  expect is_drawn_so == is_among(served.label(), triangles)
}

test "a food has a crust just if it's drawn with a brown bottom" {
  served = each(foods)
  is_drawn_so = rows_of(served).reversed()[0].all(stitch => stitch.floss == :brown)
  expect is_drawn_so == (served.shape() == :crusted)
  expect is_drawn_so == is_among(served.label(), crusts)
}

test "a food has jam just if its label says so, and it has more red or purple than a cherry" {
  served = each(foods)
  expect served.has_jam() == served.label().contains("jam")
  expect served.has_jam() == (dish(served).count(stitch => stitch.floss is :red | :purple) > 2)
}

test "a sandwich's picture and its thread are both the color of its filling" {
  colors: List<(Text, Floss)> = [
    ("strawberry jam", :red), ("plum jam", :purple), ("egg", :yellow), ("sardine", :blue),
    ("cress", :green), ("cheese", :orange),
  ]
  served = Food.sandwich(each(Sandwich.all))
  filling = dish(served).filter(stitch => stitch.floss is not (:white | :cream | :brown))
  expect colors.has((served.label(), thread_of(served)))
  expect 2 * filling.count(stitch => stitch.floss == thread_of(served)) > filling.size
}
