// The six children on the cloth. One is moved by a drag, or by pressing them and then another.
import page
import ../art/layout { Point, cloth_width, seat_corner, seat_height, seat_width }
import ../game
import ../presses
import ../rules/seating { Chair, Seat }
import ./portrait { Portrait }
import ./pinned { Pinned }

data Press { seat: Seat, down: PointerEvent, has_strayed: Bool = false }
data Carried { seat: Seat, at: Point }

pub view Seats() {
  var press: Press? = none
  var lifted: Carried? = none

  // The game may put a child down before the pointer does, as when the bell rings.
  live carried = if @lifted?.seat == game.held { @lifted } else { none }
  live target = if @carried is some(carried) { layout.seat_under(carried.at) } else { none }

  // The elements keep one order whoever sits where, so that a child glides and keeps the focus.
  live by_height = seating.seats.sorted_by(seat => game.week.chairs[seat].child.height)

  fn begin(seat: Seat, down: PointerEvent) {
    if down.button == 0 and @press is none and not game.is_playing { @press = Press { seat, down } }
  }

  fn follow(pointer: PointerEvent) {
    Press { seat, down, has_strayed } = @press else return
    if pointer.id != down.id { return }
    if presses.is_drag(down, pointer) and not has_strayed {
      @press = Press { seat, down, has_strayed: true }
      if game.week.chairs[seat].is_absent { return }
      game.lift(seat)
      @lifted = Carried { seat, at: on_cloth(pointer) }
    } else if edit @lifted is some(lifted) {
      lifted.at = on_cloth(pointer)
    }
  }

  // This doesn't wait for a click, since a phone may send none after a long press.
  fn release(up: PointerEvent) {
    if @press?.down.id != up.id { return }
    follow(up)
    if @carried is some(carried) and @target is some(target) {
      game.change_seats(carried.seat, target)
    } else if @press is some(press) and not press.has_strayed and not game.is_playing {
      game.pick(press.seat)
    }

    let_go()
  }

  fn let_go() {
    if @carried is not none { game.put_down() }
    (@press, @lifted) = (none, none)
  }

  task let_go_on_escape {
    run while @lifted is not none

    await Window.wait_for_key("Escape")
    let_go()
  }

  // With its own on.pointerdown, this follows the pointer wherever it goes.
  <div
    on.pointerdown={}
    on.pointermove={follow(event)}
    on.pointerup={release(event)}
    on.pointercancel={if @press?.down.id == event.id { let_go() }}
    on.contextmenu={if event.touch or event.pen { event.prevent_default() } else { let_go() }}
    on.touchmove={if @lifted is not none { event.prevent_default() }}
  >
    for seat in @by_height key game.week.chairs[seat].child.name {
      chair = game.week.chairs[seat]
      is_carried = @carried?.seat == seat
      corner = corner_of(seat, @carried)
      <Pinned
        class="seat"
        class.absent={chair.is_absent}
        class.on-left={seat >= seating.seat_count / 2}
        class.carried={is_carried}
        class.hinted={game.hinted?.from == seat or game.hinted?.to == seat}
        class.target={@target == seat and not is_carried and not chair.is_absent}
        x={corner.x}
        y={corner.y}
        width={seat_width}
        height={seat_height}
      >
        <button
          class="plain"
          aria-label="{chair.child.name}, seat {seat + 1}{if chair.is_absent { ", unpicked" } else { "" }}"
          aria-describedby="habit-{seat}"
          aria-pressed={game.held == seat}
          disabled={game.is_playing}
          on.pointerdown={begin(seat, event)}
          on.click={if presses.is_by_key(event) { game.pick(seat) }}
        >
          <Portrait child={chair.child} seat={seat} unpicked={game.unpicked(seat)}/>
          <span class="age">"aged {chair.child.age()}"</span>
          <span class="habit" id="habit-{seat}">{chair.child.habit.words}</span>
          if game.hinted?.from == seat { <span class="mark">"move {chair.child.name}"</span> }
          if game.hinted?.to == seat { <span class="mark">"to seat {seat + 1}"</span> }
        </button>
      </Pinned>
    }
  </div>
}

fn corner_of(seat: Seat, carried: Carried?) -> Point {
  if carried is some(hand) and hand.seat == seat {
    return Point { x: hand.at.x - F64(seat_width / 2), y: hand.at.y - F64(seat_height / 2) }
  }

  (x, y) = seat_corner(seat)
  Point { x: F64(x), y: F64(y) }
}

fn on_cloth(pointer: PointerEvent) -> Point {
  cloth = page.rect(".cloth") else panic("the seats are drawn on the cloth")
  scale = F64(cloth_width) / cloth.width
  Point { x: (pointer.client_x - cloth.x) * scale, y: (pointer.client_y - cloth.y) * scale }
}
