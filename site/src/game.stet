// The table that's being played, and what the player is doing to it.
import ./rules/samplers { Sampler }
import ./rules/seating { Seat }

pub var sampler = Sampler.nursery
pub var week = Sampler.nursery.monday()

// The child who has been picked up, and is waiting for another to change places with.
pub var held: Seat? = none

// An answer to what the player just tried. It stays until their next move.
pub var remark: Text? = none

pub fn pick(seat: Seat) {
  if @held is some(first) and first != seat {
    change_seats(first, seat)
  } else if @held is none and may_move(seat) {
    @held = seat
  } else {
    @held = none
  }
}

pub fn put_down() { @held = none }

pub fn change_seats(a: Seat, b: Seat) {
  @held = none
  if may_move(a) and may_move(b) { _ = @week.swap_seats(a, b) }
}

// If a seat can't be moved, this tells the player why.
fn may_move(seat: Seat) -> Bool {
  chair = @week.chairs[seat]
  @remark = if chair.is_absent {
    "{chair.child.name}’s seat can never be moved again. It still {chair.child.habit.words}."
  } else {
    none
  }

  not chair.is_absent
}
