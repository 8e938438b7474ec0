import test_tabs { BrowserTab, css, wait }
import ../helpers {
  Pointer, is_at, lunches_served, middle_of, open_on_phone, store_friday, store_picnic, today,
}

with test_tabs

// Scrolls the target's middle as near as it goes to that far down the window.
fn scroll(tab: BrowserTab, target: Str, y: F64) {
  tab.scroll_by(css("main"), 0.0, middle_of(tab, target).y - y)
  wait(1s)
}

fn double_tap(tab: BrowserTab, target: Str, pause: Duration) {
  spot = middle_of(tab, target)
  Pointer.finger.press(tab, spot)
  wait(pause)
  Pointer.finger.press(tab, spot)
}

test "a double tap on Go back or Cancel doesn't press the day that's under it" {
  set_time_limit(120s)
  (under, pressed, answer, day, left) = each(
    ("Wednesday", "Wednesday", "Go back", "Wednesday.", "4 left"),
    ("Thursday", "Tuesday", "Cancel", "Friday.", "2 left"),
  )
  tab = open_on_phone(667, 375)
  store_friday(tab)
  scroll(tab, "Take back {under}", 223.0)
  tab.tap("Take back {pressed}")
  wait(2s)
  double_tap(tab, answer, each(200ms, 600ms, 900ms))
  expect today(tab) == day and not tab.is_visible(css("dialog"))
  tab.reload()
  expect today(tab) == day and tab.texts(css("[role=tab] small"))[0] == left
}

test "a double tap on a picnic doesn't press Take back, though a later tap does" {
  set_time_limit(120s)
  tab = open_on_phone(390, 800)
  store_picnic(tab, 45, 3)
  tab.tap(css("button.picnics"))
  wait(2s)
  double_tap(tab, "Picnic 45, 3 left", each(200ms, 600ms, 900ms))
  expect is_at(tab, 45) and today(tab) == "Thursday."
  if each(false, true) { tab.reload() }

  expect is_at(tab, 45) and lunches_served(tab) == 3
  wait(1200ms)
  tab.tap("Take back")
  expect today(tab) == "Wednesday."
}
