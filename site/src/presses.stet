// The rules about presses, all over the page. Two guards keep a double press from losing a lunch,
// and neither can do the other's job:
// - `drop_strays` drops a press that lands on something it wasn't aimed at, because the page has
//   changed under it. It leaves keys alone, and a second press on the button that the first was on.
// - `repeat_guard` drops that second press, by key too. Take back needs it, since it stays where it
//   is and would take back another lunch. A day's button doesn't, since it goes with its lunch.
//
// Both tell a double press by time and not by `click_count`, which not every browser keeps for a
// finger. Stet's own guard against double presses lasts only half a second.
//
// Put `data-takes-back` on any button that can take back a lunch, or on an element around it.
import browser

const takes_back = "button[data-takes-back], [data-takes-back] button"

// A little under a second, so that presses a second apart always count.
const slowest_double_press = 950ms

// How far apart the halves of a double press may be, in pixels.
const widest_double_press = 24.0

// How far one press on a child may stray, in pixels. How long it lasts makes no difference.
const widest_press = 10.0

pub fn is_drag(down: PointerEvent, now: PointerEvent) -> Bool { distance(down, now) > widest_press }

pub fn is_by_key(click_count: Int) -> Bool { click_count == 0 }

fn distance(from: PointerEvent, to: PointerEvent) -> F64 {
  (to.client_x - from.client_x).hypot(to.client_y - from.client_y)
}

// This times from one click to the next, since a key has no pointer to go down or come up.
pub helper repeat_guard(on.press) {
  var counted: PointerEvent? = none

  pub fn hear(click: PointerEvent) {
    is_repeat = @counted is some(earlier)
      and click.time_stamp - earlier.time_stamp <= F64(slowest_double_press.ms())
    if is_repeat { return }
    @counted = click
    on.press()
  }

  // Once the player has gone to another control, their next press isn't a repeat.
  pub fn forget() { @counted = none }
}

// The dialog that a press is in, and the button that it's on, if that can take back a lunch.
data Aim { dialog: Element?, taker: Element? }

type Press = aimed(Aim) | stray

// This lasts from a press's start until its click.
var pressing: Press? = none

// The last press that counted, and its release, for as long as a second half could follow.
var first_half: (Aim, browser.PointerEvent)? = none

// These listeners capture, so that they come before any control's own, even in a dialog.
pub fn drop_strays() {
  window.on_pointerdown(down => begin(down), capture: true)
  window.on_pointerup(up => if @pressing is :aimed(aim) { remember(aim, up) }, capture: true)
  window.on_click(click => check_click(click), capture: true)

  // This would move the focus.
  window.on_mousedown(down => if @pressing is :stray { drop(down) }, capture: true)
}

action remember(aim: Aim, up: browser.PointerEvent) {
  restart if running

  @first_half = (aim, up)
  await sleep(slowest_double_press)
  @first_half = none
}

fn begin(down: browser.PointerEvent) {
  @pressing = if is_stray(down) { :stray } else { :aimed(aim_of(down)) }
  if @pressing is :stray { drop(down) }
}

fn is_stray(down: browser.PointerEvent) -> Bool {
  (first, up) = @first_half else return false
  has_closed_dialog = first.dialog is some(dialog) and not dialog.is_connected
  (has_closed_dialog or is_new_taker(first, aim_of(down)))
    and distance(position_of(up), position_of(down)) <= widest_double_press
}

// A finger clicks whatever is there when it's lifted, which may not be what it touched.
fn check_click(click: browser.PointerEvent) {
  if is_by_key(click.detail) { return }
  press = @pressing.take() else return
  match press {
    :aimed(aim) => if is_new_taker(aim, aim_of(click)) { drop(click) }
    :stray => drop(click)
  }
}

fn is_new_taker(first: Aim, second: Aim) -> Bool {
  second.taker is some(taker) and not taker.contains(first.taker)
}

fn aim_of(event: Event) -> Aim {
  hit = event.target?.as<Element>()
  Aim { dialog: hit?.closest("dialog"), taker: hit?.closest(takes_back) }
}

// The window's listeners get the browser's own event, where a view's handlers get this record.
// Any test that gets here has to run in Chromium, so it's asked last.
fn position_of(event: browser.PointerEvent) -> PointerEvent {
  PointerEvent { client_x: event.client_x, client_y: event.client_y }
}

fn drop(event: Event) {
  event.prevent_default()
  event.stop_propagation()
}
