// A finger or a mouse, for tests that depend on where or how long a press is.
import test_tabs { BrowserTab, css }

// A place in the window, in pixels.
pub data Spot { x: F64, y: F64 }

pub fn middle_of(tab: BrowserTab, target: Str) -> Spot {
  box = tab.bounding_box(target)
  Spot { x: box.x + box.width / 2.0, y: box.y + box.height / 2.0 }
}

// These go by the window, and so land on whatever the page has put there.
pub type Pointer = finger | mouse

// The steps measure from an element's corner.
fn measured(tab: BrowserTab, spot: Spot) -> (Text, F64, F64) {
  on_top = css(if tab.is_visible(css("dialog")) { "dialog" } else { "html" })
  corner = tab.bounding_box(on_top)
  (on_top, spot.x - corner.x, spot.y - corner.y)
}

pub fn Pointer.down(self, tab: BrowserTab, spot: Spot) {
  (on_top, x, y) = measured(tab, spot)
  match self {
    :finger => tab.finger_down(on_top, x, y)
    :mouse => {
      tab.point_at(on_top, x, y)
      tab.pointer_down()
    }
  }
}

pub fn Pointer.move(self, tab: BrowserTab, spot: Spot) {
  (on_top, x, y) = measured(tab, spot)
  match self {
    :finger => tab.finger_move(on_top, x, y)
    :mouse => tab.point_at(on_top, x, y)
  }
}

pub fn Pointer.up(self, tab: BrowserTab) {
  match self {
    :finger => tab.finger_up()
    :mouse => tab.pointer_up()
  }
}

pub fn Pointer.press(self, tab: BrowserTab, spot: Spot, lasting: Duration = 0s) {
  @down(tab, spot)
  test_tabs.wait(lasting)
  @up(tab)
}
