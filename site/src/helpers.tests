import test_tabs { BrowserTab, css }

// The children on the cloth, clockwise from the first seat.
pub fn seated(tab: BrowserTab) -> Text {
  var names = List<Text>()
  for number in 1..=6 {
    label = tab.attribute(css(".seat button[aria-label*='seat {number}']"), "aria-label") else ""
    names.push(label.cut(',').0)
  }

  names.join(" ")
}
