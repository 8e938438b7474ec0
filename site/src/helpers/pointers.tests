// A finger or a mouse, for tests that depend on where or how long a press is.
import test_tabs { BrowserTab, css, wait }

// A place in the window, in pixels.
pub data Spot { x: F64, y: F64 }

pub fn middle_of(tab: BrowserTab, target: Str) -> Spot {
  box = tab.bounding_box(target)
  Spot { x: box.x + box.width / 2.0, y: box.y + box.height / 2.0 }
}

// This measures from the target's top left corner.
pub fn spot_in(tab: BrowserTab, target: Str, right: F64, down: F64) -> Spot {
  box = tab.bounding_box(target)
  Spot { x: box.x + right, y: box.y + down }
}

// These go by the window, and so land on whatever the page has put there.
pub type Pointer = finger | mouse

// The steps measure from an element's corner.
fn measured(tab: BrowserTab, spot: Spot) -> (Text, F64, F64) {
  on_top = css(if tab.is_visible(css("dialog")) { "dialog" } else { "html" })
  corner = tab.bounding_box(on_top)
  (on_top, spot.x - corner.x, spot.y - corner.y)
}

pub fn Pointer.down(self, tab: BrowserTab, spot: Spot) {
  (on_top, x, y) = measured(tab, spot)
  match self {
    :finger => tab.finger_down(on_top, x, y)
    :mouse => {
      tab.point_at(on_top, x, y)
      tab.pointer_down()
    }
  }
}

pub fn Pointer.move(self, tab: BrowserTab, spot: Spot) {
  (on_top, x, y) = measured(tab, spot)
  match self {
    :finger => tab.finger_move(on_top, x, y)
    :mouse => tab.point_at(on_top, x, y)
  }
}

pub fn Pointer.up(self, tab: BrowserTab) {
  match self {
    :finger => tab.finger_up()
    :mouse => tab.pointer_up()
  }
}

// It may slip some pixels to the right before it's let go.
pub fn Pointer.press(self, tab: BrowserTab, spot: Spot, lasting: Duration = 0s, slip: F64 = 0.0) {
  @down(tab, spot)
  wait(lasting)
  if slip > 0.0 { @move(tab, Spot { ..spot, x: spot.x + slip }) }
  @up(tab)
}

// Both halves land on the same spot, whatever the first has put there.
pub fn Pointer.double_press(self, tab: BrowserTab, spot: Spot, pause: Duration) {
  @press(tab, spot)
  wait(pause)
  @press(tab, spot)
}

pub fn Pointer.drag(self, tab: BrowserTab, from: Spot, to: Spot) {
  @down(tab, from)
  @move(tab, to)
  @up(tab)
}
