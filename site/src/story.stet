// What the page says about a lunch.
import ./rules/lunch { Lunch, Turn }
import ./rules/seating { Habit, Place, seventh_place }
import ./rules/table { Table }
import ./rules/week { Week }

pub const day_names: [Str; 7] = [
  "Monday", "Tuesday", "Wednesday", "Thursday", "Friday", "Saturday", "Sunday",
]

fn name_at(laid: Table, place: Place) -> Text {
  chair = laid.chairs.get(place) else return "the seventh place"
  if chair.is_absent { "{chair.child.name}’s place" } else { chair.child.name }
}

pub fn of_morning(today: Week, motto: Str) -> Text {
  match today.chairs.filter(chair => not chair.is_absent) {
    [] => "Everyone has had pudding. “{motto}.”"
    [last] =>
      "Only {last.child.name} is left, with nowhere else to sit. Ring the bell when you’re ready."
    _ if today.day() == 0 =>
      "Drag a child to another seat, or press two to swap them. Then ring the bell."
    else =>
      "New sandwiches today. An empty place can’t move or eat, but it can pass the pudding on."
  }
}

pub fn of_turn(turn: Turn) -> Text {
  who = name_at(turn.before, turn.seat)
  given = turn.before.plates[turn.seat].label()
  match turn.outcome {
    :swapped(other) => {
      taken = turn.before.plates[other].label()
      "{who} gives {name_at(turn.before, other)} the {given}, and gets the {taken}."
    }
    :refused => "{who} offers the {given}, but the seventh place declines."
    :kept => "{who} {excuse(turn.before.habit_at(turn.seat))}, and keeps the {given}."
  }
}

table excuse(habit: Habit) -> Str {
  :takes_jam                                      => "sees no more jam"
  :passes_crusts                                  => "has no crusts to pass"
  :passes_triangles                               => "has no triangle to pass"
  :trades_smaller                                 => "finds nobody smaller"
  :trades_bigger                                  => "finds nobody bigger"
  :pushes_smelly                                  => "smells no egg or fish"
  :wants_own                                      => "has the right lunch already"
  :copies                                         => "has nobody to copy"
  :swaps_across or :reaches_past or :feeds_absent => "sits still"
}

// Says where the sandwich that was wanted went instead.
pub fn of_failure(eaten: Lunch) -> Text {
  last = eaten.last
  if last.chairs.all(chair => chair.is_absent) { return "It was a very quiet lunch." }
  if last.plates.find(:pudding(last.menu.pudding)) is some(place) and place != seventh_place {
    return "The pudding got as far as {name_at(last, place)}, where there is nobody to eat it."
  }

  place = last.plates.find(:sandwich(last.menu.price)) else panic("every menu has its price")
  "No pudding. The {last.menu.price.label} ended up with {name_at(last, place)}. Try other seats."
}
