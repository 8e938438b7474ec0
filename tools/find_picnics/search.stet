// Looks for a week of menus that no way of playing can get stuck in. It draws them a day at a time,
// and plays each from every morning that the days before can lead to.
import random { Rng }
import /site/src/rules/food { Pudding, Sandwich }
import /site/src/rules/hamper { Hamper, six }
import /site/src/rules/lunch { ring_bell }
import /site/src/rules/seating { Child, Habit, Seat, Seating, seat_count }
import /site/src/rules/table { Menu, Table }
import /site/src/rules/week

// The five tables have little choice in who eats when, and a picnic should have more.
const fewest_orders = 3

// The more mornings a day has, the rarer is a menu that can be won from them all.
const most_mornings = 3

// Later days have fewer seatings, so a draw costs less. These start at Tuesday.
const draws_a_day = [50, 200, 400, 800, 1600]
const tries_a_day = 3

// A way for a day to begin. Two that have the same absences in the same seats have the same future,
// so they're one morning, which has each order of heights that those children can be fed in.
data Morning { chairs: Seating, orders: Set<List<Int>> }

// What a menu leads to. `can_swap` says, by height, who makes a swap before they're fed.
data Day { menu: Menu, wins: Int, tomorrows: List<Morning>, can_swap: [Bool; seat_count] }

pub fn monday_wins(packed: Hamper) -> Int {
  seatings(packed.monday().chairs, 0)
    .count(chairs => ring_bell(chairs, packed.menus[0]).eater is not none)
}

// Tries one Monday, which has to be won by `fewest` to `most` of its seatings.
pub fn draw_week(habits: [Habit], fewest: Int, most: Int, edit rng: Rng) -> [Menu; seat_count]? {
  // They have no names yet, which makes them quicker to copy.
  children = try six(seating.seats.map(height => Child { name: "", height, habit: habits[height] }))
  menu = draw_menu(edit rng)
  chairs = week.Week(children, [menu; seat_count]).chairs
  if ring_bell(chairs, menu).eater is not none { return none }
  monday = try played([Morning { chairs, orders: Set.of([List<Int>()]) }], menu, most)
  if monday.wins < fewest { return none }
  days = try completed([monday], edit rng)
  six(days.map(day => day.menu))
}

fn completed(days: [Day], edit rng: Rng) -> List<Day>? {
  last = days[days.size - 1]
  if days.size == seat_count {
    is_varied = Set.of(last.tomorrows.flat_map(orders_of)).size >= fewest_orders
    all_swap = seating.seats.all(height => days.any(day => day.can_swap[height]))
    return if is_varied and all_swap { days } else { none }
  }

  var tries = 0
  for _ in 0..draws_a_day[days.size - 1] {
    menu = draw_menu(edit rng)
    if not is_new(menu, last.menu) { continue }
    today = played(last.tomorrows, menu, most_wins(days.size)) else continue
    if completed(days + [today], edit rng) is some(whole) { return whole }
    tries += 1
    if tries == tries_a_day { break }
  }

  none
}

fn orders_of(morning: Morning) -> List<List<Int>> { morning.orders.keys() }

// It's a quarter of the seatings on Tuesday and Wednesday, and after that there's no limit.
table most_wins(day: Int) -> Int {
  1    => 30
  else => 6
}

fn draw_menu(edit rng: Rng) -> Menu {
  var packed = six(Sandwich.all) else panic("there's a sandwich for each child")
  rng.shuffle(edit packed)
  Menu {
    pudding: Pudding.all[rng.below(Pudding.all.size)],
    price: Sandwich.all[rng.below(Sandwich.all.size)],
    packed,
  }
}

fn is_new(today: Menu, yesterday: Menu) -> Bool {
  today.pudding != yesterday.pudding
    and today.price != yesterday.price
    and today.packed != yesterday.packed
}

// This is none if some morning has no winning seating, or more than `most`.
fn played(mornings: [Morning], menu: Menu, most: Int) -> Day? {
  var day = Day { menu, wins: 0, tomorrows: [], can_swap: [false; seat_count] }
  for morning in mornings {
    var wins = 0
    for chairs in seatings(morning.chairs, 0) {
      eater = eater_at(chairs, menu, edit day.can_swap) else continue
      day.unpick(morning, chairs, eater)
      wins += 1
      if wins > most or day.tomorrows.size > most_mornings { return none }
    }

    if wins == 0 { return none }
    day.wins += wins
  }

  day
}

// This is `ring_bell` without its record of each turn, which would take most of the time.
fn eater_at(chairs: Seating, menu: Menu, edit can_swap: [Bool; seat_count]) -> Seat? {
  var laid = Table.laid(chairs, menu)
  for turn in 0..lunch.most_turns {
    seat = turn % seat_count
    if laid.take_turn(seat) is not :swapped(_) { continue }
    if not chairs[seat].is_absent { can_swap[chairs[seat].child.height] = true }
    if laid.eater() is some(eater) { return eater }
  }

  none
}

fn Day.unpick(edit self, morning: Morning, take chairs: Seating, eater: Seat) {
  chairs[eater].is_absent = true
  at = @tomorrows.find_where(other => have_same_absences(other.chairs, chairs)) else @tomorrows.size
  if at == @tomorrows.size { @tomorrows.push(Morning { chairs, orders: Set() }) }
  for order in morning.orders {
    @tomorrows[at].orders.add(order + [Int(chairs[eater].child.height)])
  }
}

fn have_same_absences(a: Seating, b: Seating) -> Bool {
  seating.seats.all(seat => a[seat] == b[seat] or not (a[seat].is_absent or b[seat].is_absent))
}

// The children before the seat `settled` stay where they are, and so do those who are absent.
fn seatings(chairs: Seating, settled: Int) -> List<Seating> {
  if settled == seat_count { return [chairs] }
  var found = seatings(chairs, settled + 1)
  for other in settled + 1..seat_count {
    if chairs[settled].is_absent or chairs[other].is_absent { continue }
    var moved = copy chairs
    moved.swap(settled, other)
    found.append(seatings(moved, settled + 1))
  }

  found
}
