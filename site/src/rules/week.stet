// A week of lunches at one table. These are the only moves that a player has.
import ./lunch { Lunch, ring_bell }
import ./seating { Chair, Child, Seat, Seating, seat_count }
import ./table { Menu }

// A lunch at which someone had pudding, with the chairs as they were when the bell rang.
pub data Served { chairs: Seating, eater: Seat }

pub fn Served.child(self) -> Child { @chairs[@eater].child }

pub type Week {
  pub readonly menus: [Menu; seat_count],
  pub readonly chairs: Seating,
  pub readonly served: List<Served>,
}
  // There's one absence for each pudding.
  claim absences(@chairs) == @served.size
  claim every day in 0..@served.size { absences(@served[day].chairs) == day }
  // Each pudding was won, by that day's seating and with that day's menu.
  claim every day in 0..@served.size {
    ring_bell(@served[day].chairs, @menus[day]).eater == @served[day].eater
  }
  // Whoever won it is missing from that very seat, at each later lunch and now.
  claim every day in 0..@served.size {
    @served[day].is_missed_at(@chairs)
      and every later in day + 1..@served.size { @served[day].is_missed_at(@served[later].chairs) }
  }
  // Nobody else is missing.
  claim are_explained(@chairs, @served, @served.size)
  claim every day in 0..@served.size { are_explained(@served[day].chairs, @served, day) }
  // No move loses a child, doubles one or changes a habit.
  claim every day in 0..@served.size { are_same_children(@served[day].chairs, @chairs) }
  claim every method {
    are_same_children((old self).chairs, @chairs) and @menus == (old self).menus
  }
  // An unpicked child's seat never moves again, unless their lunch is taken back.
  claim every method except [take_back] { keeps_absences((old self).chairs, @chairs) }

spec fn absences(chairs: Seating) -> Int { chairs.count(chair => chair.is_absent) }

spec fn Served.is_missed_at(self, chairs: Seating) -> Bool {
  chairs[@eater].is_absent and chairs[@eater].child == @chairs[@eater].child
}

spec fn are_explained(chairs: Seating, served: [Served], today: Int) -> Bool {
  every seat: Seat {
    if chairs[seat].is_absent {
      any day in 0..min(today, served.size) { served[day].eater == seat }
    }
  }
}

pub spec fn are_same_children(before: Seating, after: Seating) -> Bool {
  every child: Child {
    before.count(chair => chair.child == child) == after.count(chair => chair.child == child)
  }
}

pub spec fn keeps_absences(before: Seating, after: Seating) -> Bool {
  every seat: Seat {
    if before[seat].is_absent { after[seat] == before[seat] }
  }
}

pub spec fn have_own_heights(chairs: Seating) -> Bool {
  every a: Seat {
    every b: Seat { a == b or chairs[a].child.height != chairs[b].child.height }
  }
}

pub spec fn are_in_own_seats(chairs: Seating, own: Seating) -> Bool {
  every home: Seat { is_reclaimed(chairs, own, home) }
}

// A seat's owner is in it, unless they've been unpicked or it's an empty place.
spec fn is_reclaimed(chairs: Seating, own: Seating, home: Seat) -> Bool {
  every seat: Seat {
    if chairs[seat].child == own[home].child {
      seat == home or chairs[seat].is_absent or chairs[home].is_absent
    }
  }
}

pub fn Week.new(children: [Child; seat_count], menus: [Menu; seat_count]) -> Week {
  claim every seat: Seat { result.chairs[seat] == Chair { child: children[seat] } }
  claim result.menus == menus

  var chairs: Seating = [Chair { child: children[0] }; seat_count]
  for seat in 0..seat_count { chairs[seat] = Chair { child: children[seat] } }

  Week { menus, chairs, served: [] }
}

// Monday is day 0. A day lasts until someone has had its pudding.
pub fn Week.day(self) -> Size { @served.size }

pub fn Week.is_emptied(self) -> Bool {
  claim result == @chairs.all(chair => chair.is_absent)

  @served.size == seat_count
}

// On Sunday nobody is left, and Saturday's lunch is laid again.
pub fn Week.menu_on(self, day: Size) -> Menu { @menus[min(day, seat_count - 1)] }

// What would happen if the bell rang now.
pub fn Week.lunch(self) -> Lunch {
  claim if @served.size < seat_count { result == ring_bell(@chairs, @menus[@served.size]) }

  ring_bell(@chairs, @menu_on(@day()))
}

// Two children change places. Returns false if either has been unpicked.
pub fn Week.swap_seats(edit self, a: Seat, b: Seat) -> Bool {
  claim result == not ((old @chairs)[a].is_absent or (old @chairs)[b].is_absent)
  claim if result {
    @chairs[a] == (old @chairs)[b] and @chairs[b] == (old @chairs)[a]
  } else {
    self == old self
  }

  claim every seat: Seat {
    seat == a or seat == b or @chairs[seat] == (old @chairs)[seat]
  }

  claim @served == old @served and @menus == old @menus

  if @chairs[a].is_absent or @chairs[b].is_absent { return false }
  @chairs.swap(a, b)
  true
}

// Sends each child back to the seat that they have in `own`. An empty place never moves, so a child
// whose seat it has taken stays put, unless they have to make way.
pub fn Week.send_to_own_seats(edit self, own: Seating) {
  claim if have_own_heights(own) and have_own_heights(old @chairs) {
    are_in_own_seats(@chairs, own)
  }

  // Nobody moves if nobody can go back, and no lunch is served or lost.
  claim if are_in_own_seats(old @chairs, own) { self == old self }
  claim @served == old @served

  for seat in 0..seat_count {
    invariant if have_own_heights(own) and have_own_heights(old @chairs) {
      have_own_heights(@chairs) and every home in 0..seat { is_reclaimed(@chairs, own, home) }
    }

    from = @chairs.find_where(chair => chair.child == own[seat].child)
      else panic("every seating has the same children")

    // This is refused if either is an empty place.
    _ = @swap_seats(from, seat)
  }
}

// Has lunch, and unpicks whoever gets the pudding. Returns false if nobody does.
pub fn Week.serve(edit self) -> Bool {
  claim if (old self).lunch().eater is some(eater) {
    result
      and @served == old @served + [Served { chairs: old @chairs, eater }]
      and every seat: Seat {
        @chairs[seat].child == (old @chairs)[seat].child
          and @chairs[seat].is_absent == (seat == eater or (old @chairs)[seat].is_absent)
      }
  } else {
    not result and self == old self
  }

  claim @menus == old @menus

  eater = @lunch().eater else return false
  @served.push(Served { chairs: @chairs, eater })
  @chairs[eater].is_absent = true
  true
}

// Goes back to just before the bell rang on an earlier day, and so takes back the later days too.
pub fn Week.take_back(edit self, day: Size) {
  claim if day < old @served.size {
    @chairs == (old @served)[day].chairs
      and @served == (old @served)[..day]
      and @menus == old @menus
  } else {
    self == old self
  }

  if day >= @served.size { return }
  @chairs = @served[day].chairs
  @served.truncate(day)
}

// Taking a lunch back undoes it exactly, along with the change of seats and the lunch that followed
// it.
pub fn can_be_taken_back(before: Week, a: Seat, b: Seat) -> Bool {
  claim result

  var after = copy before
  if not after.serve() { return after == before }
  _ = after.swap_seats(a, b)
  _ = after.serve()
  after.take_back(before.day())
  after == before
}
