// How the page is laid out on a phone or a tablet. test/large_text.mjs tries it with large text.
import test_tabs { BrowserTab, css }
import ./helpers/playing { open_on_phone }
import ./helpers/reading { is_at, motto, plates, seated, today }
import ./helpers/saves { store_emptied_tables, store_nursery, store_picnic }
import ./rules/picnics

with test_tabs

fn expect_in_view_together(tab: BrowserTab, width: Int, height: Int) {
  boxes = tab.bounding_boxes(css(".cloth, .goal, .buttons button, .narration"))
  expect boxes.size == 7
  for box in boxes {
    expect box.x >= 0.0 and box.x + box.width <= F64(width)
    expect box.y >= 0.0 and box.y + box.height <= F64(height)
    expect boxes.count(other => other.overlaps(box)) == 1
  }

  expect tab.bounding_box(css("html")).y == 0.0 and not tab.overflows_horizontally(css("html"))
}

fn expect_lunch_in_view(tab: BrowserTab, width: Int, height: Int) {
  expect_in_view_together(tab, width, height)
  expect tab.bounding_box(css(".cloth")).height > 0.65 * F64(height)
}

test "the page fits a phone, and can be played by tapping" {
  tab = open_on_phone(360, 740)
  tab.tap("Ada, seat 1")
  tab.tap("Cora, seat 3")
  expect seated(tab) == "Cora Bert Ada Dev Edie Fred"
  expect not tab.overflows_horizontally(css("html"))
}

test "a touch screen names each sandwich, and each coming day's pudding and price" {
  set_time_limit(120s)
  (width, height) = each((390, 800), (844, 390), (1180, 820))
  tab = open_on_phone(width, height)
  brought: List<Text> = ["sardine", "strawberry jam", "cheese", "egg", "plum jam", "cress"]
  expect plates(tab)[..6] == brought
  expect tab.texts(css(".turns .who small")) == brought.map(label => "brings {label}")
  labels = tab.bounding_boxes(css(".filling"))
  expect labels.all(label => labels.count(other => other.overlaps(label)) == 1)

  for _ in ["before a tap", "after it"] {
    expect tab.texts(css(".calendar .day")) == [
      "Mon blancmange for strawberry jam", "Tue apple pie for cheese", "Wed blancmange for egg",
      "Thu jam sponge for sardine", "Fri jam tart for cheese", "Sat jam roly-poly for cress",
    ]
    tab.tap(css(".calendar .day", showing: "Tue"))
  }

  expect not tab.overflows_horizontally(css("html, .calendar .day"))
}

test "a phone on its side plays Monday with no scrolling" {
  set_time_limit(120s)

  // The second is what a browser's bars leave of the first.
  (width, height) = each((844, 390), (844, 300), (667, 375))
  tab = open_on_phone(width, height)
  expect_lunch_in_view(tab, width, height)
  for label in [
    "Hint", "Ada, seat 1", "Bert, seat 2", "Ring the bell", "Skip ahead", "Skip ahead",
    "On to Tuesday",
  ] {
    tab.tap(label)
    expect_lunch_in_view(tab, width, height)
  }

  expect motto(tab) == "Motto: Always"
  expect not tab.overflows_horizontally(css("[role=tablist]"))
}

test "the four buttons fit one row on a phone, and stay put as the first one's label changes" {
  set_time_limit(120s)
  (width, height) = each((320, 640), (390, 800), (568, 320), (844, 300))
  tab = open_on_phone(width, height)
  store_nursery(tab, 1, is_seated_to_win: true)
  boxes = tab.bounding_boxes(css(".buttons button"))
  expect boxes.size == 4 and boxes.all(box => box.y == boxes[0].y and box.width >= 44.0)
  for label in ["Ring the bell", "Skip ahead", "Skip ahead", "On to Wednesday"] {
    // A tap would leave the button drawn a little smaller for a moment.
    tab.press_in(label, "enter")
    expect tab.bounding_boxes(css(".buttons button")) == boxes
    expect not tab.overflows_horizontally(css(".buttons, .buttons button"))
    expect_in_view_together(tab, width, height)
  }
}

test "the tables and Picnics stay in one row on a phone, even when all are emptied" {
  set_time_limit(120s)
  tab = open_on_phone(390, 800)
  store_emptied_tables(tab)
  for picnic in picnics.all() { store_picnic(tab, picnic, 6, is_heard: false) }

  tab.visit("/?picnic=200")
  expect tab.texts(css(".choices small"))
    == ["emptied", "emptied", "emptied", "emptied", "emptied", "200 emptied"]
  for (width, height) in [(320, 640), (390, 800), (667, 375), (844, 390), (1280, 800)] {
    tab.resize(width, height)
    boxes = tab.bounding_boxes(css(".choices button"))
    expect boxes.size == 6 and boxes.all(box => box.y == boxes[0].y)
    expect not tab.overflows_horizontally(css("html, .choices, [role=tablist]"))
  }
}

test "a phone sends the last picnic's children to their own seats, either way up" {
  set_time_limit(120s)
  (width, height) = each((390, 800), (844, 390))
  tab = open_on_phone(width, height)
  tab.visit("/?picnic=200")
  for label in ["Tariq, seat 1", "Cyril, seat 6"] { tab.tap(label) }
  expect seated(tab) == "Cyril Otto Freda Sadie Alice Tariq"
  tab.tap("Own seats")
  expect seated(tab) == "Tariq Otto Freda Sadie Alice Cyril"
  expect_in_view_together(tab, width, height)
}

test "a phone chooses the last picnic from the basket and wins its Monday, either way up" {
  set_time_limit(120s)
  (width, height) = each((390, 800), (844, 390), (667, 375), (320, 640))
  tab = open_on_phone(width, height)
  tab.tap(css("button.picnics"))
  expect not tab.overflows_horizontally(css("html, .basket, .basket .all, .basket button"))
  tab.scroll_by(css(".basket header"), 0.0, 300.0)
  tab.tap("Picnic 200, untouched")
  expect is_at(tab, 200)
  expect tab.texts(css(".turns .who small")) == plates(tab)[..6].map(label => "brings {label}")
  expect tab.texts(css(".calendar .fare"))
    == picnics.hamper_for(200).menus.map(menu => "{menu.pudding.label} for {menu.price.label}")

  for _ in 0..12 {
    expect not tab.overflows_horizontally(css("html, .choices, .calendar .day"))
    if width > height { expect_lunch_in_view(tab, width, height) }
    if today(tab) == "Tuesday." { break }
    if tab.is_enabled("Hint") { tab.tap("Hint") }
    if tab.count(css(".hinted")) == 0 { tab.tap(css(".buttons .primary")) }
    for mark in tab.texts(css(".mark")) { tab.tap(css(".seat button", showing: mark)) }
  }

  expect today(tab) == "Tuesday." and tab.count(css(".holes")) == 1
}
