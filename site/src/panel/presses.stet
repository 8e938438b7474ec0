// Drops a press of a finger or a mouse that lands on something it wasn't aimed at, because the page
// has changed under it. The second half of a double press is told by time and not by `click_count`,
// which not every browser keeps for a finger.
import browser

// A little under a second, so that presses a second apart always count.
const slowest_double_press = 950ms

// How far a finger may stray between the two halves, in pixels.
const widest_double_press = 24.0

// The dialog that a press is in, and the control that it's on, if that can take back a lunch.
data Aim { dialog: Element?, taker: Element? }

type Press = aimed(Aim) | stray

// This lasts from a press's start until its click.
var pressing: Press? = none

// The last press that counted, and its release, for as long as a second half could follow.
var first_half: (Aim, browser.PointerEvent)? = none

// These listeners capture, so that they come before any control's own, even in a dialog.
pub fn drop_strays() {
  window.on_pointerdown(down => begin(down), capture: true)
  window.on_pointerup(up => if @pressing is :aimed(aim) { remember(aim, up) }, capture: true)
  window.on_click(click => check_click(click), capture: true)

  // This would move the focus.
  window.on_mousedown(down => if @pressing is :stray { drop(down) }, capture: true)
}

action remember(aim: Aim, up: browser.PointerEvent) {
  restart if running

  @first_half = (aim, up)
  await sleep(slowest_double_press)
  @first_half = none
}

fn begin(down: browser.PointerEvent) {
  @pressing = if is_stray(down) { :stray } else { :aimed(aim_of(down)) }
  if @pressing is :stray { drop(down) }
}

fn is_stray(down: browser.PointerEvent) -> Bool {
  (first, up) = @first_half else return false
  has_closed_dialog = first.dialog is some(dialog) and not dialog.is_connected
  (has_closed_dialog or is_new_taker(first, aim_of(down)))
    and (down.client_x - up.client_x).hypot(down.client_y - up.client_y) <= widest_double_press
}

// A finger clicks whatever is there when it's lifted, which may not be what it touched.
fn check_click(click: browser.PointerEvent) {
  is_by_key = click.detail == 0
  if is_by_key { return }
  press = @pressing.take() else return
  match press {
    :aimed(aim) => if is_new_taker(aim, aim_of(click)) { drop(click) }
    :stray => drop(click)
  }
}

fn is_new_taker(first: Aim, second: Aim) -> Bool {
  second.taker is some(taker) and not taker.contains(first.taker)
}

fn aim_of(event: Event) -> Aim {
  hit = event.target?.as<Element>()
  Aim { dialog: hit?.closest("dialog"), taker: hit?.closest(".takes-back, .question button") }
}

fn drop(event: Event) {
  event.prevent_default()
  event.stop_propagation()
}

pub fn comes_straight_after(first: PointerEvent, second: PointerEvent) -> Bool {
  second.time_stamp - first.time_stamp <= F64(slowest_double_press.ms())
}
