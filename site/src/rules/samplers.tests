import ./explorer { explore, hints_lead_to_the_bell, order_of }
import ./notation { diary_after, lunches_of }
import ./diary

test "however a table is played, someone can always have pudding, and the hints find how" {
  set_time_limit(120s)
  for morning in explore(each(Sampler.all).monday()).mornings {
    day = morning.begun.day()
    expect morning.seatings == [720, 120, 24, 6, 2, 1, 1][day]
    if day == 6 {
      expect morning.begun.is_emptied()
    } else {
      expect morning.wins.size > 0 and hints_lead_to_the_bell(morning.begun)
    }
  }
}

test "no table begins already solved" { expect each(Sampler.all).monday().lunch().eater is none }

// The page tells threads apart by their sandwich, and children by their height.
test "each day has one of each sandwich, and each table one child of each height" {
  monday = each(Sampler.all).monday()
  expect order_of(monday) == [0, 1, 2, 3, 4, 5]
  for day in monday.menus {
    expect Sandwich.all.all(sandwich => day.packed.has(sandwich))
  }
}

test "each day has a new pudding, a new price and a new handing out of sandwiches" {
  menus = each(Sampler.all).monday().menus
  for day in 1..seat_count {
    (today, yesterday) = (menus[day], menus[day - 1])
    expect today.pudding != yesterday.pudding and today.price != yesterday.price
    expect today.packed != yesterday.packed
  }
}

test "every habit is at some table, so the page's tests meet them all" {
  habit = each(seating.Habit.all)
  expect Sampler.all.any(sampler => children_of(sampler).any(child => child.habit == habit))
}

expect Sampler.all.all(sampler => sampler.motto.split(' ').list().size == seat_count)

// A week is read back by playing it again, so it opens in full only while each of its lunches feeds
// the same child. This has a saved week for every lunch that can be won, with any absences. A line
// has the table's name, and then the week as notation.tests writes it.
//
// Players have these in their saves. Never change or remove a line.
const saved_weeks: Str = embed "saved_weeks.txt"

fn saved_lines(sampler: Sampler) -> List<Text> {
  saved_weeks.lines().filter(line => line.starts_with("{sampler.name} ")).map(line => "{line}")
}

fn opened(line: Str) -> Week {
  words = line.split(' ').list()
  sampler = Sampler.from_name(words[0]) else panic("a table that players have saved is gone")
  diary.replayed(sampler.monday(), diary_after(words[1..]))
}

// If this fails, undo the change to a child, a habit or a menu. It can go in a new table.
test "every week that a player can have saved opens in full, with the same children fed" {
  for line in saved_weeks.lines() { expect line.cut(' ').1 == lunches_of(opened(line)) }
}

// How a lunch goes depends only on its chairs, whose absences give the day, so one way of getting
// there is enough.
fn last_lunch(played: Week) -> week.Served { played.served[played.day() - 1] }

// If only this fails, there are new ways to win. Add their lines, so that they're kept too.
test "saved_weeks.txt has every lunch that can be won" {
  set_time_limit(120s)
  sampler = each(Sampler.all)
  saved = saved_lines(sampler).map(line => last_lunch(opened(line)))
  var found = List<week.Served>(), missing = List<Text>()
  for won in explore(sampler.monday()).mornings.flat_map(morning => morning.wins) {
    if found.has(last_lunch(won)) { continue }
    found.push(last_lunch(won))
    if not saved.has(last_lunch(won)) { missing.push("{sampler.name} {lunches_of(won)}") }
  }

  expect missing == []

  // Another search made the file, so this shows that exploring misses none.
  expect saved.all(lunch => found.has(lunch))
}
