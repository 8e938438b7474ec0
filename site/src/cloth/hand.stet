// Follows a finger or a mouse from a seat, and makes that a press on the child or a drag.
import page
import ../art/layout { Point, cloth_width }
import ../game
import ../presses
import ../rules/seating { Seat }

// This lasts from when a pointer goes down on a seat until it's let go.
data Grip { seat: Seat, down: PointerEvent, is_drag: Bool = false }
pub data Carried { seat: Seat, at: Point }

var grip: Grip? = none
var lifted: Carried? = none

// The game may put a child down before the pointer does, as when the bell rings.
pub live carried = if @lifted?.seat == game.held { @lifted } else { none }
pub live target = if @carried is some(carried) { layout.seat_under(carried.at) } else { none }

// This goes round the seats, each of which calls `begin`.
pub view Hand(children: view()) {
  <div
    // With its own on.pointerdown, this follows the pointer wherever it goes.
    on.pointerdown={}
    on.pointermove={follow(event)}
    on.pointerup={release(event)}
    on.pointercancel={if @grip?.down.id == event.id { let_go() }}
    // A finger's long press mustn't open a menu, and a mouse's menu would swallow the release.
    on.contextmenu={if event.touch or event.pen { event.prevent_default() } else { let_go() }}
    // seats.css's touch-action covers only a child who can be moved. Without this, a finger on an
    // empty place would scroll the page under a drag.
    on.touchmove={if @lifted is not none { event.prevent_default() }}
  >
    children()
  </div>
}

pub fn begin(seat: Seat, down: PointerEvent) {
  if down.button == 0 and @grip is none and not game.is_playing { @grip = Grip { seat, down } }
}

fn follow(pointer: PointerEvent) {
  Grip { seat, down, is_drag } = @grip else return
  if pointer.id != down.id { return }
  if not is_drag and presses.is_drag(down, pointer) {
    @grip = Grip { seat, down, is_drag: true }
    if game.week.chairs[seat].is_absent { return }
    game.lift(seat)
    @lifted = Carried { seat, at: on_cloth(pointer) }
  } else if edit @lifted is some(lifted) {
    lifted.at = on_cloth(pointer)
  }
}

// This doesn't wait for a click, since a phone may send none after a long press.
fn release(up: PointerEvent) {
  if @grip?.down.id != up.id { return }
  follow(up)
  if @carried is some(carried) and @target is some(target) {
    game.change_seats(carried.seat, target)
  } else if @grip is some(grip) and not grip.is_drag and not game.is_playing {
    game.pick(grip.seat)
  }

  let_go()
}

fn let_go() {
  if @carried is not none { game.put_down() }
  (@grip, @lifted) = (none, none)
}

task let_go_on_escape {
  run while @lifted is not none

  await Window.wait_for_key("Escape")
  let_go()
}

fn on_cloth(pointer: PointerEvent) -> Point {
  cloth = page.rect(".cloth") else panic("the seats are drawn on the cloth")
  scale = F64(cloth_width) / cloth.width
  Point { x: (pointer.client_x - cloth.x) * scale, y: (pointer.client_y - cloth.y) * scale }
}
