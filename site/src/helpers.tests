import test_tabs { BrowserTab, css }

// The children on the cloth, clockwise from the first seat.
pub fn seated(tab: BrowserTab) -> Text {
  var names = List<Text>()
  for number in 1..=6 {
    label = tab.attribute(css(".seat button[aria-label*='seat {number}']"), "aria-label") else ""
    names.push(label.cut(',').0)
  }

  names.join(" ")
}

// The food on the cloth, clockwise from the first seat.
pub fn plates(tab: BrowserTab) -> List<Text> {
  List.filled_by(7, place => tab.texts(css(".dish[data-place='{place + 1}']")).join("+"))
}

pub fn narration(tab: BrowserTab) -> Text { tab.texts(css(".narration")).join("") }

// The seats have the page's numbers. Keys work in the simulated browser, which is the quicker one.
pub fn change_seats(tab: BrowserTab, a: Int, b: Int) {
  for number in [a, b] {
    tab.press_in(css(".seat button[aria-label*='seat {number}']"), "enter")
  }
}

pub fn open_page() -> BrowserTab {
  tab = test_tabs.open_tab("/")
  tab.set_frame_rate(10)
  tab
}
