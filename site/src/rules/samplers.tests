import ./diary { Diary }
import ./explorer { every_seating, hints_lead_to_the_bell, order_of }

test "however a table is played, someone can always have pudding, and the hints find how" {
  set_time_limit(120s)
  sampler = each(Sampler.all)

  // Two weeks with the same absences in the same seats have the same future.
  var mornings = Map<Text, Week>()
  mornings[""] = sampler.monday()
  for seatings_today in [720, 120, 24, 6, 2, 1] {
    var tomorrows = Map<Text, Week>()
    for _, morning in mornings {
      var seatings = every_seating(morning), fed = 0
      expect seatings.size == seatings_today
      for edit tried in seatings {
        if not tried.serve() { continue }
        fed += 1
        absent = tried.chairs.map(chair => if chair.is_absent { chair.child.name } else { "" })
        tomorrows[absent.join(",")] = tried
      }

      expect fed > 0 and hints_lead_to_the_bell(morning)
    }

    mornings = tomorrows
  }

  expect mornings.all((_, sunday) => sunday.is_emptied())
}

test "no table begins already solved" { expect each(Sampler.all).monday().lunch().eater is none }

// The page tells threads apart by their sandwich, and children by their height.
test "each day has one of each sandwich, and each table one child of each height" {
  monday = each(Sampler.all).monday()
  expect order_of(monday) == [0, 1, 2, 3, 4, 5]
  for day in monday.menus {
    expect Sandwich.all.all(sandwich => day.packed.has(sandwich))
  }
}

test "each day has a new pudding, a new price and a new handing out of sandwiches" {
  menus = each(Sampler.all).monday().menus
  for day in 1..seat_count {
    (today, yesterday) = (menus[day], menus[day - 1])
    expect today.pudding != yesterday.pudding and today.price != yesterday.price
    expect today.packed != yesterday.packed
  }
}

test "every habit is at some table, so the page's tests meet them all" {
  habit = each(seating.Habit.all)
  expect Sampler.all.any(sampler => children_of(sampler).any(child => child.habit == habit))
}

expect Sampler.all.all(sampler => sampler.motto.split(' ').list().size == seat_count)

// A week is read back by playing it again, so it opens in full only while each of its lunches feeds
// the same child. This has a saved week for every lunch that can be won, with any absences. A line
// has the table's name, and then each day's heights in seat order and who ate.
//
// Players have these in their saves. Never change or remove a line.
const saved_weeks: Str = embed "saved_weeks.txt"

fn line_for(sampler: Sampler, played: Week) -> Text {
  lunches = played.served.map(
    served => "{served.chairs.map(chair => "{chair.child.height}").join("")}:{served.child().name}"
  )
  "{sampler.name} {lunches.join(" ")}"
}

fn opened(line: Str) -> (Sampler, Week) {
  words = line.split(' ').list()
  sampler = Sampler.from_name(words[0]) else panic("a table that players have saved is gone")
  entries: Diary = words[1..].map(word => word.cut(':').0.bytes.map(digit => Int(digit - '0')))
  (sampler, diary.replayed(sampler.monday(), entries + entries[entries.size - 1..]))
}

// If this fails, undo the change to a child, a habit or a menu. It can go in a new table.
test "every week that a player can have saved opens in full, with the same children fed" {
  for line in saved_weeks.lines() {
    (sampler, played) = opened(line)
    expect line_for(sampler, played) == line
  }
}

// A week that ends with each lunch that can be won. How a lunch goes depends only on its chairs,
// whose absences give the day, so one way of getting there is enough.
fn every_win(sampler: Sampler) -> List<Week> {
  var found: List<Week> = [sampler.monday()], searched = Set<List<Text>>(), next = 0
  while next < found.size {
    absent: List<Text> =
      found[next].chairs.map(chair => if chair.is_absent { chair.child.name } else { "" })
    if not searched.has(absent) {
      searched.add(absent)
      var seatings = every_seating(found[next])
      for edit tried in seatings {
        if tried.serve() { found.push(tried) }
      }
    }

    next += 1
  }

  found[1..]
}

fn last_lunch(played: Week) -> week.Served { played.served[played.day() - 1] }

fn missing_lines(sampler: Sampler) -> List<Text> {
  lines = saved_weeks.lines().filter(line => line.starts_with("{sampler.name} "))
  known = lines.map(line => last_lunch(opened(line).1))
  every_win(sampler)
    .filter(won => not known.has(last_lunch(won)))
    .map(won => line_for(sampler, won))
}

// If only this fails, there are new ways to win. Add their lines, so that they're kept too.
test "saved_weeks.txt has every lunch that can be won" {
  set_time_limit(120s)
  expect missing_lines(each(Sampler.all)) == []
}
