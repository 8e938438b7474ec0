import ./advice { Advice, advise }

fn order_of(of: Week) -> List<Int> { of.chairs.map(chair => Int(chair.child.height)) }

// Every seating that a player can reach today, found by making the player's own moves.
fn every_seating(start: Week) -> List<Week> {
  var found: List<Week> = [start], seen = Set.of([order_of(start)]), next = 0
  while next < found.size {
    for a in 0..seat_count {
      for b in 0..a {
        var moved = copy found[next]
        if moved.swap_seats(a, b) and not seen.has(order_of(moved)) {
          seen.add(order_of(moved))
          found.push(moved)
        }
      }
    }

    next += 1
  }

  found
}

fn hints_lead_to_the_bell(take today: Week) -> Bool {
  for _ in 0..5 {
    some(:change_seats(from, to)) = advise(today) else break
    expect today.swap_seats(from, to)
  }

  advise(today) == Advice.ring
}

test "however a table is played, someone can always have pudding, and the hints find how" {
  set_time_limit(120s)
  sampler = each(Sampler.all)

  // Two weeks with the same absences in the same seats have the same future.
  var mornings = Map<Text, Week>()
  mornings[""] = sampler.monday()
  for seatings_today in [720, 120, 24, 6, 2, 1] {
    var tomorrows = Map<Text, Week>()
    for _, morning in mornings {
      var seatings = every_seating(morning), fed = 0
      expect seatings.size == seatings_today
      for edit tried in seatings {
        if not tried.serve() { continue }
        fed += 1
        absent = tried.chairs.map(chair => if chair.is_absent { chair.child.name } else { "" })
        tomorrows[absent.join(",")] = tried
      }

      expect fed > 0 and hints_lead_to_the_bell(morning)
    }

    mornings = tomorrows
  }

  expect mornings.all((_, sunday) => sunday.is_emptied())
}

test "no table begins already solved" { expect each(Sampler.all).monday().lunch().eater is none }

// The page tells threads apart by their sandwich, and children by their height.
test "each day has one of each sandwich, and each table one child of each height" {
  monday = each(Sampler.all).monday()
  expect order_of(monday) == [0, 1, 2, 3, 4, 5]
  for day in monday.menus {
    expect Sandwich.all.all(sandwich => day.packed.has(sandwich))
  }
}

test "each day has a new pudding, a new price and a new handing out of sandwiches" {
  menus = each(Sampler.all).monday().menus
  for day in 1..seat_count {
    (today, yesterday) = (menus[day], menus[day - 1])
    expect today.pudding != yesterday.pudding and today.price != yesterday.price
    expect today.packed != yesterday.packed
  }
}

test "every habit is at some table, so the page's tests meet them all" {
  habit = each(seating.Habit.all)
  expect Sampler.all.any(sampler => children_of(sampler).any(child => child.habit == habit))
}

expect Sampler.all.all(sampler => sampler.motto.split(' ').list().size == seat_count)
