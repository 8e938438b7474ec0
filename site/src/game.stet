// The table that's being played, and what the player is doing to it.
import ./rules/samplers { Sampler }
import ./rules/seating { Seat }

const turn_ms = 1400.0
const longest_frame_ms = 250.0

pub var sampler = Sampler.nursery
pub var week = Sampler.nursery.monday()

// The child who has been picked up, and is waiting for another to change places with.
pub var held: Seat? = none

// An answer to what the player just tried. It stays until their next move.
pub var remark: Text? = none

// How far the showing of a lunch has got. `trading` has the index of the turn that's being taken.
pub type Stage = arranging | trading(Size) | over

pub var stage = Stage.arranging

// How much of the stage has gone by, from 0 to 1.
pub var progress = 0.0

pub live lunch = @week.lunch()
pub live is_playing = @stage is not (:arranging | :over)

pub live turns_done: Size = match @stage {
  :arranging => 0
  :trading(index) => index
  :over => @lunch.turns.size
}

pub live current_turn = if @stage is :trading(index) { @lunch.turns.get(index) } else { none }

pub action ring() {
  skip if running

  (@held, @remark) = (none, none)
  for index in 0..@lunch.turns.size { await play(:trading(index), turn_ms) }

  @stage = :over
}

fn play(next: Stage, milliseconds: F64) {
  (@stage, @progress) = (next, 0.0)
  var last_frame = await Window.next_frame()
  while @progress < 1.0 {
    now = await Window.next_frame()

    // A hidden tab gets no frames, and lunch waits until it's looked at again.
    @progress = min(1.0, @progress + min(now - last_frame, longest_frame_ms) / milliseconds)
    last_frame = now
  }
}

pub fn skip_ahead() {
  if not @is_playing { return }
  ring.stop()
  @stage = :over
}

pub fn pick(seat: Seat) {
  if @held is some(first) and first != seat {
    change_seats(first, seat)
  } else if @held is none and may_move(seat) {
    @held = seat
  } else {
    @held = none
  }
}

pub fn put_down() { @held = none }

pub fn change_seats(a: Seat, b: Seat) {
  @held = none
  if @is_playing or a == b or not may_move(a) or not may_move(b) { return }
  @stage = :arranging
  _ = @week.swap_seats(a, b)
}

// If a seat can't be moved, this tells the player why.
fn may_move(seat: Seat) -> Bool {
  chair = @week.chairs[seat]
  @remark = if chair.is_absent {
    "{chair.child.name}’s seat can never be moved again. It still {chair.child.habit.words}."
  } else {
    none
  }

  not chair.is_absent
}
