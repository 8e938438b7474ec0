import codec
import sha256
import ./diary { Diary }
import ./explorer { check_picnic, explore, hints_lead_to_the_bell, order_of }
import ./notation { diary_after, lunches_of }
import ./seating { Habit }

expect picnic_count == 200

test "every picnic can be emptied however it's played, in two orders, and no day is too easy" {
  set_time_limit(120s)
  _ = check_picnic(hamper_for(each(all())))
}

test "the hints find a pudding on every morning of every picnic" {
  set_time_limit(120s)
  for morning in explore(hamper_for(each(all())).monday()).mornings {
    expect morning.begun.is_emptied() or hints_lead_to_the_bell(morning.begun)
  }
}

test "the picnics get harder" {
  set_time_limit(240s)
  wins = all().map(picnic => explore(hamper_for(picnic).monday()).monday_wins())
  expect wins == wins.sorted().reversed()
  expect wins[0] >= 100 and wins[199] <= 24
}

test "no two picnics have the same habits at the same ages, and each habit is at ten or more" {
  habits = all().map(picnic => hamper_for(picnic).children.map(child => child.habit))
  expect Set.of(habits).size == picnic_count
  for habit in Habit.all { expect habits.count(six => six.has(habit)) >= 10 }
}

test "there are twenty mottos or more, and neighbors never share one" {
  mottos = all().map(picnic => hamper_for(picnic).motto)
  expect Set.of(mottos).size >= 20
  for at, motto in mottos { expect motto != mottos[(at + 1) % mottos.size] }
}

test "no two picnics have the same names, or the same looks" {
  hampers = all().map(hamper_for)
  names = hampers.map(packed => packed.children.map(child => child.name).sorted())
  expect Set.of(names).size == picnic_count
  expect Set.of(hampers.map(packed => packed.looks)).size == picnic_count
}

// The picnics have too many ways to win to list them as saved_weeks.txt does. So a line here has a
// picnic's number, a hash of its table and of every lunch that can be won there, and one whole week
// as it's saved. Every save is a chain of those lunches.
//
// Players have these in their saves. Never change or remove a line.
const seals: Str = embed "picnic_seals.txt"

fn seal_of(picnic: Picnic) -> Text {
  packed = hamper_for(picnic)
  wins = explore(packed.monday()).mornings.flat_map(morning => morning.wins)
  hash = sha256.sha256("{packed.line()}\n{wins.map(lunches_of).sorted().join("\n")}")
  whole_week = wins.filter(won => won.is_emptied()).map(lunches_of).sorted()[0]
  "{picnic} {codec.hex(hash[..8])} {whole_week}"
}

// If a line differs, undo the change to picnics.txt or to the rules. If there's none, the picnic is
// new, so add the line that this prints.
test "a picnic's number still means the same table, where the same lunches feed the same children" {
  set_time_limit(120s)
  picnic = each(all())
  expect seals.lines().get(picnic - 1) == seal_of(picnic)
}

expect seals.lines().size == picnic_count

// What a player who has emptied the picnic has saved.
pub fn emptied_diary(picnic: Picnic) -> Diary {
  diary_after(seals.lines()[picnic - 1].split(' ').list()[2..])
}

test "a whole week that was saved at each picnic opens in full" {
  picnic = each(all())
  opened = diary.replayed(hamper_for(picnic).monday(), emptied_diary(picnic))
  expect opened.is_emptied() and seals.lines()[picnic - 1].ends_with(" {lunches_of(opened)}")
}

test "only 1 to 200, in plain digits, name a picnic" {
  for picnic in all() { expect numbered("{picnic}") == picnic }

  for text in [
    "0", "201", "4.5", "jam", "", "-1", "+7", " 7", "7 ", "007", "7.0", "1e2", "0x10", "1_0", "٧",
    "18446744073709551617",
  ] {
    expect numbered(text) is none
  }
}
