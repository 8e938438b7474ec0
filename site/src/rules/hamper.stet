// All that makes one picnic, and its line in picnics.txt. A line has three parts, between bars:
// - the motto
// - each child, from the smallest, as in Ada:takes_jam:052, where the digits are their look
// - each day's menu, as in pie:cheese:st-pl-eg-sa-cr-ch, where the last are the packed sandwiches
import ./food { Pudding, Sandwich }
import ./seating { Child, Habit, seat_count }
import ./table { Menu }
import ./week { Week }

// One of the six choices that art/children.stet has for each part of a look.
pub type Choice = Int where 0 <= it < 6

pub data Look { hair_style: Choice, coloring: Choice, dress: Choice }

// The children and their looks go from the smallest to the biggest.
pub data Hamper {
  motto: Text,
  children: [Child; seat_count],
  looks: [Look; seat_count],
  menus: [Menu; seat_count],
}

pub fn Hamper.monday(self) -> Week { Week(@children, @menus) }

pub fn Hamper.line(self) -> Text {
  children = @children.map(child => {
    look = @looks[child.height]
    "{child.name}:{child.habit.name}:{look.hair_style}{look.coloring}{look.dress}"
  })

  menus = @menus.map(
    menu => "{menu.pudding.name}:{menu.price.name}:{menu.packed.map(initials).join("-")}"
  )
  "{@motto}|{children.join(" ")}|{menus.join(" ")}"
}

fn initials(sandwich: Sandwich) -> Text { sandwich.name[..2] }

pub fn unpacked(line: Str) -> Hamper? {
  [motto, guests, days] = line.split('|').list() else return none
  var children = List<Child>(), looks = List<Look>()
  for guest in guests.split(' ') {
    [name, habit, look] = guest.split(':').list() else return none
    height = try seating.Height.of(children.size)
    children.push(Child { name, height, habit: try Habit.from_name(habit) })
    looks.push(try look_in(look))
  }

  Hamper {
    motto,
    children: try six(children),
    looks: try six(looks),
    menus: try six(days.split(' ').list().filter_map(menu_in)),
  }
}

fn look_in(digits: Str) -> Look? {
  [some(hair_style), some(coloring), some(dress)] =
    digits.bytes.map(digit => Choice.of(Int(digit) - '0')) else return none
  Look { hair_style, coloring, dress }
}

fn menu_in(day: Str) -> Menu? {
  [pudding, price, packed] = day.split(':').list() else return none
  sandwiches = packed.split('-')
    .list()
    .filter_map(letters => Sandwich.all.first_where(sandwich => initials(sandwich) == letters))

  Menu {
    pudding: try Pudding.from_name(pudding),
    price: try Sandwich.from_name(price),
    packed: try six(sandwiches),
  }
}

pub fn six<T: Copy>(items: [T]) -> [T; seat_count]? {
  [a, b, c, d, e, f] = items else return none
  [a, b, c, d, e, f]
}
