// The table that's being played, and what the player is doing to it.
import router
import ./address
import ./drawer
import ./music_box
import ./rules/advice
import ./rules/seating { Seat }
import ./rules/sitting { Sitting }
import ./rules/venue { Venue }

const turn_ms = 1400.0
const smile_ms = 2000.0
const unpicking_ms = 9000.0
const sewing_ms = 2200.0
const longest_frame_ms = 250.0

fn first_venue() -> Venue {
  if address.picnic() is some(picnic) { :picnic(picnic) } else { drawer.last_opened() }
}

pub var venue = first_venue()
var played = Sitting(drawer.week_at(first_venue()))

pub live week = @played.week
pub live morning = @played.morning
pub live stage = @played.stage

// The child who has been picked up, by a press or a drag, to change places with another.
pub var held: Seat? = none

// Where a hint points: at the child in one seat, and the seat that would suit them better.
pub data Hint { from: Seat, to: Seat }

pub var hinted: Hint? = none

// An answer to what the player just tried. It stays until their next move.
pub var remark: Text? = if address.is_mistaken() { "There is no such picnic." } else { none }

// How much of the stage has gone by, from 0 to 1.
pub var progress = 0.0

pub live lunch = @morning.lunch()
pub live is_day_done = @stage == :over and @lunch.eater is not none
pub live is_playing = @stage.is_playing()
pub live has_children_to_seat = not (@is_playing or @is_day_done or @week.is_emptied())

pub live turns_seen: Size = match @stage {
  :arranging => 0
  :trading(index) => index
  else => @lunch.turns.size
}

// Once lunch is over, the player can wind the cloth back to the end of any turn.
var revisited: Size? = none

pub live turns_done: Size = if @revisited is some(index) { index + 1 } else { @turns_seen }
pub live turn_index: Size? = if @stage is :trading(index) { index } else { @revisited }
pub live current_turn = if @turn_index is some(index) { @lunch.turns.get(index) } else { none }

// The rules about `played` are proved, on its type. These tie the other vars to it.
tested claim @lunch == @played.morning.lunch()
tested claim @week.menus == @venue.monday().menus
tested claim if @held is some(seat) { not @is_playing and not @week.chairs[seat].is_absent }

tested claim if @hinted is some(move) {
  not @is_playing and not @week.chairs[move.from].is_absent and not @week.chairs[move.to].is_absent
}

tested claim if @revisited is some(index) { @stage == :over and index < @lunch.turns.size }

pub fn look_back(index: Size) {
  put_down()
  @revisited = if @revisited == index { none } else { index }
}

pub fn open(chosen: Venue) {
  if chosen == @venue { return }
  clear_cloth()
  (@venue, @played) = (chosen, Sitting(drawer.week_at(chosen)))
  drawer.note_opened(chosen)
}

task note_link_followed {
  if address.picnic() is not none { drawer.note_opened(@venue) }
}

task keep_address {
  restart on @venue, router.url

  address.show(@venue)
}

fn save() { drawer.keep(@venue, @week) }

task follow_other_tabs {
  restart on drawer.outside_changes

  saved = drawer.week_at(@venue)
  if saved != @week {
    clear_cloth()
    @played = Sitting(saved)
  }
}

pub fn ring() {
  if not @played.ring() { return }
  clear_cloth()
  music_box.bell()
  show_lunch()
}

// Plays the rest of lunch, from whatever stage it's at.
action show_lunch() {
  restart if running

  loop {
    match @stage {
      :trading(index) => {
        music_box.trade(@lunch.turns[index])
        await play(turn_ms)
      }
      :smiling => {
        save()
        music_box.lullaby()
        await play(smile_ms)
      }
      :unpicking => await play(unpicking_ms)
      :sewing => await play(sewing_ms)
      :arranging | :over => return
    }

    @played.go_on()
  }
}

// How much of a seat's child has been unpicked, or none if they haven't had pudding.
pub fn unpicked(seat: Seat) -> F64? {
  if @morning.chairs[seat].is_absent { return 1.0 }
  if @lunch.eater != seat { return none }
  match @stage {
    :arranging | :trading(_) => none
    :smiling => 0.0
    // The needle slows down for the face.
    :unpicking => @progress * (2.0 - @progress)
    :sewing | :over => 1.0
  }
}

fn play(milliseconds: F64) {
  @progress = 0.0
  var last_frame = await Window.next_frame()
  while @progress < 1.0 {
    now = await Window.next_frame()

    // A hidden tab gets no frames, and lunch waits until it's looked at again.
    @progress = min(1.0, @progress + min(now - last_frame, longest_frame_ms) / milliseconds)
    last_frame = now
  }
}

pub fn skip_ahead() {
  @played.skip_ahead()
  show_lunch()
}

pub fn lay_table() {
  if @is_playing { return }
  clear_cloth()
  @played.lay_table()
}

fn clear_cloth() {
  show_lunch.stop()
  (@revisited, @held, @hinted, @remark) = (none, none, none, none)
}

// The day of the lunch on the cloth, or else of the last one that was served.
pub live latest_day: Size? = if @stage == :arranging {
  Size.of(@week.day() - 1)
} else {
  @morning.day()
}

pub fn take_back(day: Size) {
  clear_cloth()
  if @week.served.get(day) is some(served) {
    @remark = "{served.child().name} is sewn back in, and remembers nothing."
  }

  @played.take_back(day)
  save()
}

// Whoever was held is put down, so that the next two presses can take the advice.
pub fn hint() {
  step = advice.advise(@week) else panic("someone can always have pudding until the table is empty")
  @held = none
  @remark = match step {
    :ring => "Everyone is sitting just as they should. Ring the bell."
    :change_seats(from, to) => {
      @hinted = Hint { from, to }
      "Perhaps {@week.chairs[from].child.name} would be more comfortable in seat {to + 1}."
    }
  }
}

pub fn pick(seat: Seat) {
  if @is_day_done { lay_table() }
  match @held {
    none => pick_up(seat)
    some(first) if first == seat => @held = none
    some(first) => change_seats(first, seat)
  }
}

pub fn lift(seat: Seat) {
  put_down()
  if not @is_playing { pick_up(seat) }
}

fn pick_up(seat: Seat) {
  @remark = objection_to_moving(seat)
  if @remark is none { @held = seat }
}

pub fn put_down() { (@held, @remark) = (none, none) }

pub fn change_seats(a: Seat, b: Seat) {
  @held = none
  if @is_playing or a == b { return }
  @remark = objection_to_moving(a) else objection_to_moving(b)
  if @remark is not none { return }
  clear_cloth()
  if @played.change_seats(a, b) { save() }
}

pub fn send_to_own_seats() {
  if not @played.send_to_own_seats(@venue.monday().chairs) {
    (@held, @remark) = (none, "Nobody needs to move.")
    return
  }

  clear_cloth()
  @remark = "Back to your own seats, please."
  save()
}

fn objection_to_moving(seat: Seat) -> Text? {
  chair = @week.chairs[seat]
  if not chair.is_absent { return none }
  "{chair.child.name}’s seat can never be moved again. It still {chair.child.habit.words}."
}
