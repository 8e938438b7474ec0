// Double presses, and presses that the page changes under.
import test_tabs { BoundingBox, BrowserTab, css, wait }
import ./helpers/playing {
  change_seats, open_basket, open_on_phone, open_on_tuesday, open_page, serve,
}
import ./helpers/pointers { Pointer, Spot, middle_of, spot_in }
import ./helpers/reading { carried, is_at, left_at_tables, lunches_served, motto, seated, today }
import ./helpers/saves { store_emptied_tables, store_friday, store_nursery, store_picnic }

with test_tabs

fn open_on_friday() -> BrowserTab {
  tab = open_page()
  tab.set_frame_rate(4)
  store_friday(tab)
  tab
}

test "a double click on Take back takes back one lunch, and a later press takes another" {
  tab = open_on_tuesday()
  change_seats(tab, 4, 5)
  serve(tab)
  tab.click("On to Wednesday")
  wait(1s)
  tab.double_click("Take back")
  expect today(tab) == "Tuesday." and not tab.is_visible(css("dialog"))
  expect seated(tab) == "Bert Ada Cora Edie Dev Fred" and motto(tab) == "Motto: Always"
  expect tab.count(css(".holes")) == 1 and tab.is_visible("Bert, seat 1, unpicked")
  wait(2s)
  tab.click("Take back")
  expect today(tab) == "Monday."
}

type Gesture = click | double_click | slow_double_click | double_tap | held_enter

fn make(tab: BrowserTab, gesture: Gesture, control: Str) {
  tab.hover(control)
  match gesture {
    :click => tab.click(control)
    :double_click => tab.double_click(control)
    :slow_double_click => Pointer.mouse.double_press(tab, middle_of(tab, control), 850ms)
    :double_tap => Pointer.finger.double_press(tab, spot_in(tab, control, 10.0, 10.0), 250ms)
    :held_enter => {
      tab.focus(control)
      tab.key_down("enter")
      for _ in 0..5 {
        wait(500ms)
        tab.key_repeat("enter")
      }

      tab.key_up("enter")
    }
  }
}

test "one gesture on any control that takes back loses just one lunch, or else asks first" {
  set_time_limit(120s)
  (control, asks) =
    each(("Take back", false), ("Take back Thursday", false), ("Take back Tuesday", true))
  tab = open_on_friday()
  make(tab, each(Gesture.all), control)
  wait(2s)
  expect tab.is_visible(css("dialog")) == asks
  expect lunches_served(tab) == if asks { 4 } else { 3 }
}

test "presses of Take back that are a second apart each count" {
  tab = open_on_friday()
  for left in [3, 2, 1, 0] {
    tab.click("Take back")
    expect lunches_served(tab) == left
    wait(1s)
  }
}

test "a lunch that's rung straight after Take back can be taken back at once" {
  tab = open_on_friday()
  for label in ["Take back", "Ring the bell", "Take back"] { tab.click(label) }
  expect lunches_served(tab) == 3 and tab.is_visible("Ring the bell")
}

// Scrolls the target's middle as near as it goes to that far down the window.
fn scroll(tab: BrowserTab, target: Str, y: F64) {
  tab.scroll_by(css("main"), 0.0, middle_of(tab, target).y - y)
}

test "a double click on a day doesn't answer a question that opens under it" {
  set_time_limit(120s)
  tab = open_on_friday()
  tab.resize(844, 390)
  tab.click("Take back Tuesday")
  wait(1s)
  answer = tab.bounding_box("Go back")
  tab.click("Cancel")
  tab.scroll_by(css(".cloth"), 0.0, tab.bounding_box("Take back Tuesday").y - answer.y)
  wait(1s)

  spot = spot_in(tab, "Take back Tuesday", 10.0, 15.0)
  Pointer.mouse.double_press(tab, spot, each(100ms, 600ms, 900ms))
  wait(1s)
  expect lunches_served(tab) == 4 and tab.is_visible(css("dialog"))
  Pointer.mouse.press(tab, spot)
  expect lunches_served(tab) == 1
}

test "a double tap on Go back or Cancel doesn't press the day that's under it" {
  set_time_limit(120s)
  (under, pressed, answer, day, left) = each(
    ("Wednesday", "Wednesday", "Go back", "Wednesday.", "4 left"),
    ("Thursday", "Tuesday", "Cancel", "Friday.", "2 left"),
  )
  tab = open_on_phone(667, 375)
  store_friday(tab)
  scroll(tab, "Take back {under}", 223.0)
  tab.tap("Take back {pressed}")
  wait(2s)
  Pointer.finger.double_press(tab, middle_of(tab, answer), each(200ms, 600ms, 900ms))
  expect today(tab) == day and not tab.is_visible(css("dialog"))
  tab.reload()
  expect today(tab) == day and left_at_tables(tab)[0] == left
}

test "a double tap on a picnic doesn't press Take back, though a later tap does" {
  set_time_limit(120s)
  tab = open_on_phone(390, 800)
  store_picnic(tab, 45, 3)
  tab.tap(css("button.picnics"))
  wait(2s)
  spot = middle_of(tab, "Picnic 45, 3 left")
  Pointer.finger.double_press(tab, spot, each(200ms, 600ms, 900ms))
  expect is_at(tab, 45) and today(tab) == "Thursday."
  if each(false, true) { tab.reload() }

  expect is_at(tab, 45) and lunches_served(tab) == 3
  wait(1200ms)
  tab.tap("Take back")
  expect today(tab) == "Wednesday."
}

test "a double click in the basket doesn't press what was under it" {
  set_time_limit(120s)
  tab = open_page()
  tab.resize(844, 390)
  under = tab.bounding_box("Take back")
  open_basket(tab)
  wait(1s)
  boxes = tab.bounding_boxes(css(".basket .all button"))
  at = boxes.find_last_where(box => box.overlaps(under)) else panic("none is over Take back")
  picnic = at + 1
  store_picnic(tab, picnic, 2)
  tab.point_at(css("#picnic-{picnic}"), 30.0, 8.0)
  expect under.overlaps(BoundingBox {
    x: boxes[at].x + 30.0,
    y: boxes[at].y + 8.0,
    width: 1.0,
    height: 1.0,
  })

  tab.double_click(css("#picnic-{picnic}"))
  expect is_at(tab, picnic) and today(tab) == "Wednesday."
}

// Opens a dialog, and gives the spot where a press closes it.
fn open_dialog(tab: BrowserTab, opener: Str, closer: Str?) -> Spot {
  tab.press_in(opener, "enter")
  wait(2s)
  if closer is some(control) { middle_of(tab, control) } else { Spot { x: 100.0, y: 4.0 } }
}

fn everything(tab: BrowserTab) -> (Text, Text?, List<Text>) {
  (tab.screen(), tab.stored(:unsent, "pudding"), tab.texts(css(":focus")))
}

test "however a press closes a dialog, that spot does nothing for 0.95 seconds, and then works" {
  set_time_limit(120s)
  (opener, closer): (Text, Text?) = each(
    ("Take back Wednesday", "Go back"),
    ("Take back Wednesday", "Cancel"),
    (css("button.picnics"), "Picnic 15, 3 left"),
    (css("button.picnics"), "Close"),
    (css("button.picnics"), none),
    ("How to play", "Close"),
    ("How to play", none),
  )
  pointer = each(Pointer.all)
  tab = open_on_phone(390, 560)
  store_friday(tab)
  store_picnic(tab, 15, 3)
  spot = open_dialog(tab, opener, closer)
  pointer.press(tab, spot)
  expect not tab.is_visible(css("dialog"))

  // Each of these buttons would change what the page says.
  scroll(tab, css(".buttons"), spot.y)
  closed = everything(tab)
  wait(600ms)
  pointer.press(tab, spot)
  wait(300ms)
  pointer.press(tab, spot, lasting: 500ms)
  expect everything(tab) == closed
  pointer.press(tab, spot)
  expect tab.screen() != closed.0
}

test "a second press on that spot doesn't pick up a child or choose a table" {
  set_time_limit(120s)
  (under, pointer) = (each("Fred, seat 2", css("[role=tab]", showing: "Attic")), each(Pointer.all))
  tab = open_on_phone(390, 560)
  store_friday(tab)
  spot = Spot { x: middle_of(tab, under).x, y: 4.0 }
  _ = open_dialog(tab, css("button.picnics"), none)
  pointer.press(tab, spot)
  scroll(tab, under, spot.y)
  closed = everything(tab)
  wait(600ms)
  pointer.press(tab, spot)
  pointer.down(tab, spot)
  wait(1s)
  expect everything(tab) == closed and carried(tab) == 0
  pointer.up(tab)
  expect everything(tab) == closed
  pointer.press(tab, spot)
  expect tab.screen() != closed.0
}

test "a press elsewhere counts straight after a dialog is closed, and so does a key" {
  tab = open_on_phone(390, 800)
  store_friday(tab)
  Pointer.finger.press(tab, open_dialog(tab, "How to play", "Close"))
  if each(false, true) { tab.press_in("Take back", "enter") } else { tab.tap("Take back") }

  expect lunches_served(tab) == 3
}

test "a double press that begins anywhere else doesn't take back a lunch that comes under it" {
  set_time_limit(120s)
  (control, pointer) = (each("Take back", "Take back Thursday"), each(Pointer.all))
  tab = open_on_phone(390, 560)
  store_friday(tab)
  spot = Spot { x: middle_of(tab, control).x, y: 510.0 }
  scroll(tab, css(".narration"), spot.y)
  pointer.press(tab, spot)
  scroll(tab, control, spot.y)
  wait(900ms)
  pointer.press(tab, spot, lasting: 200ms)
  expect lunches_served(tab) == 4
  pointer.press(tab, spot)
  expect lunches_served(tab) == 3
}

test "a press doesn't take back a lunch that's served under it while it's down" {
  pointer = each(Pointer.all)
  tab = open_on_phone(390, 800)
  monday = css(".calendar li:nth-child(1)")
  scroll(tab, monday, 700.0)
  spot = middle_of(tab, monday)
  pointer.down(tab, spot)
  store_nursery(tab, 1)
  pointer.up(tab)
  expect lunches_served(tab) == 1
  wait(1s)
  pointer.press(tab, spot)
  expect lunches_served(tab) == 0
}

test "a double press on Go back doesn't also answer the question when it's asked again" {
  pointer = each(Pointer.all)
  tab = open_on_phone(390, 800)
  store_friday(tab)
  spot = open_dialog(tab, "Take back Wednesday", "Go back")
  store_emptied_tables(tab)
  for pause in [900ms, 1s] {
    pointer.press(tab, spot)
    wait(pause)
    expect lunches_served(tab) == 6 and tab.has_text(css("dialog"), "the 3 lunches after it")
  }

  pointer.press(tab, spot)
  expect lunches_served(tab) == 2
}
