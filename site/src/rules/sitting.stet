// A week, and how far the showing of its lunch has got. The page changes a week only through this,
// so these claims hold however its presses and timers fall.
import ./lunch { most_turns }
import ./seating { Seat, Seating }
import ./week {
  Served, Week, are_in_own_seats, are_same_children, have_own_heights, keeps_absences,
}

// `trading` has the index of the turn that's being taken.
pub type Stage = arranging | trading(Size) | smiling | unpicking | sewing | over

pub fn Stage.is_playing(self) -> Bool { self is not (:arranging | :over) }

// `morning` is the week as it was when the bell rang. The cloth goes on showing its lunch until the
// next is laid.
pub type Sitting { pub readonly week: Week, pub readonly morning: Week, pub readonly stage: Stage }
  // The lunch that's shown is the lunch that's served, once its turns are over.
  claim match @stage {
    :arranging => @week == @morning
    :trading(index) => @week == @morning and index < @morning.lunch().turns.size
    :smiling | :unpicking | :sewing => has_had_pudding(@morning, @week)
    :over =>
      has_had_pudding(@morning, @week) or (@morning.lunch().eater is none and @week == @morning)
  }
  // One bell unpicks one child at most: only the bell starts the turns, and only their end unpicks.
  claim every method except [ring] {
    if @stage is :trading(_) { (old self).stage is :trading(_) }
  }
  claim every method {
    if @week.day() > (old self).week.day() {
      (old self).stage is :trading(_)
        and @stage == :smiling
        and @week.day() == (old self).week.day() + 1
    }
  }
  // Nobody moves during a lunch, and it's never cleared away early, unless it's taken back.
  claim every method except [take_back] {
    if (old self).stage is :trading(_) | :smiling | :unpicking | :sewing {
      @stage != :arranging and @morning == (old self).morning and every seat: Seat {
        @week.chairs[seat].child == (old self).week.chairs[seat].child
      }
    }
  }
  // Nothing else brings a child back, either.
  claim every method except [take_back] { keeps_absences((old self).week.chairs, @week.chairs) }
  // Nor does anything else rewrite an earlier lunch, and nothing changes a menu.
  claim every method except [take_back] {
    every day, served in (old self).week.served { @week.served.get(day) == served }
  }
  claim every method { @week.menus == (old self).week.menus }

spec fn has_had_pudding(morning: Week, afternoon: Week) -> Bool {
  eater = morning.lunch().eater else return false
  afternoon.served == morning.served + [Served { chairs: morning.chairs, eater }]
    and afternoon.menus == morning.menus
    and every seat: Seat {
      afternoon.chairs[seat].child == morning.chairs[seat].child
        and afternoon.chairs[seat].is_absent == (seat == eater or morning.chairs[seat].is_absent)
    }
}

pub fn Sitting.new(take opened: Week) -> Sitting {
  claim result.week == opened and result.stage == :arranging

  Sitting { week: opened, morning: opened, stage: :arranging }
}

// Clears away a lunch that's over, and lays today's.
pub fn Sitting.lay_table(edit self) {
  claim self == if (old @stage).is_playing() { old self } else { Sitting(old @week) }

  if not @stage.is_playing() { self = Sitting(@week) }
}

// Returns false during a lunch, or if either child has been unpicked.
pub fn Sitting.change_seats(edit self, a: Seat, b: Seat) -> Bool {
  spec chairs = old @week.chairs
  claim result
    == (old @stage is :arranging | :over and not chairs[a].is_absent and not chairs[b].is_absent)
  claim if result {
    @stage == :arranging and every seat: Seat {
      @week.chairs[seat] == chairs[if seat == a { b } else if seat == b { a } else { seat }]
    }
  } else {
    self == old self
  }

  var moved = copy @week
  if @stage.is_playing() or not moved.swap_seats(a, b) { return false }
  self = Sitting(moved)
  true
}

// Returns false during a lunch, or if nobody would move.
pub fn Sitting.send_to_own_seats(edit self, own: Seating) -> Bool {
  spec before = old @week
  claim result == (@week.chairs != before.chairs)
  claim if result { @stage == :arranging } else { self == old self }
  claim if old @stage is :arranging | :over
      and have_own_heights(own)
      and have_own_heights(before.chairs) {
    are_in_own_seats(@week.chairs, own)
  }

  // It never loses or doubles a child, and never changes the day.
  claim are_same_children(before.chairs, @week.chairs) and @week.served == before.served

  var moved = copy @week
  moved.send_to_own_seats(own)
  if @stage.is_playing() or moved == @week { return false }
  self = Sitting(moved)
  true
}

// Sending the children back a second time changes nothing.
pub fn is_once_enough(before: Sitting, own: Seating) -> Bool {
  claim if have_own_heights(own) and have_own_heights(before.week.chairs) { result }

  var once = copy before
  _ = once.send_to_own_seats(own)
  var twice = copy once
  not twice.send_to_own_seats(own) and twice == once
}

// Returns false during a lunch.
pub fn Sitting.ring(edit self) -> Bool {
  claim result == (old @stage is :arranging | :over)
  claim if result { @stage == :trading(0) and @week == old @week } else { self == old self }

  if @stage.is_playing() { return false }
  (@morning, @stage) = (@week, :trading(0))
  true
}

spec fn is_nearer_the_end(before: Stage, after: Stage) -> Bool {
  if before is :arranging | :over {
    after == before
  } else {
    steps_left(after) < steps_left(before)
  }
}

spec fn steps_left(stage: Stage) -> Int {
  match stage {
    :trading(index) => 3 + most_turns - index
    :smiling => 3
    :unpicking => 2
    :sewing => 1
    :arranging | :over => 0
  }
}

// Goes on to the next turn, or to whatever follows the last.
pub fn Sitting.go_on(edit self) {
  // No turn is left out or shown twice.
  claim if old @stage is :trading(index) {
    if index + 1 < @morning.lunch().turns.size {
      @stage == :trading(index + 1)
    } else {
      @stage is :smiling | :over
    }
  }

  // Whoever smiles is seen to be unpicked, and lunch never gets stuck.
  claim if old @stage == :smiling { @stage == :unpicking }
  claim is_nearer_the_end(old @stage, @stage)

  match @stage {
    :trading(index) if index + 1 < @morning.lunch().turns.size => @stage = :trading(index + 1)
    :trading(_) => @skip_ahead()
    :smiling => @stage = :unpicking
    :unpicking => @stage = :sewing
    :sewing => @stage = :over
    :arranging | :over => {}
  }
}

// Goes to the end of the turns, or from there to the end of lunch.
pub fn Sitting.skip_ahead(edit self) {
  claim is_nearer_the_end(old @stage, @stage)

  if @stage is :trading(_) {
    @stage = if @week.serve() { :smiling } else { :over }
  } else if @stage.is_playing() {
    @stage = :over
  }
}

// Stops any lunch, and goes back to just before the bell rang on `day`.
pub fn Sitting.take_back(edit self, day: Size) {
  spec before = old @week
  claim @stage == :arranging
  claim if day == (old @morning).day() { @week == old @morning }
  claim if day < before.day() {
    @week.chairs == before.served[day].chairs and @week.served == before.served[..day]
  } else {
    @week == before
  }

  var earlier = copy @week
  earlier.take_back(day)
  self = Sitting(earlier)
}
