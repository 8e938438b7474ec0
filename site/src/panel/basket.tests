import test_tabs { css, wait }
import ../helpers/playing {
  change_seats, choose, choose_picnic, follow_hints, open_basket, open_page, open_picnic, touched,
  win,
}
import ../helpers/reading { is_at, seated, today }
import ../helpers/saves { store_picnic }

with test_tabs

test "each picnic keeps its own week, and the basket shows how each stands" {
  set_time_limit(120s)
  tab = open_page()
  choose_picnic(tab, 7)
  win(tab)
  choose_picnic(tab, 8)
  for _ in 0..2 { win(tab) }

  choose(tab, "Nursery")
  expect not tab.is_visible(css(".basket"))
  tab.reload()
  expect seated(tab) == "Ada Bert Cora Dev Edie Fred" and today(tab) == "Monday."
  expect touched(tab) == ["7 5 left", "8 4 left"]
  choose_picnic(tab, 7)
  tab.click("Take back")
  expect today(tab) == "Monday." and touched(tab) == ["7 6 left", "8 4 left"]
  tab.visit("/")
  expect is_at(tab, 7)
}

test "a picnic stays untouched until seats change, and the basket follows other tabs" {
  tab = open_picnic(3)
  for label in ["Hint", "Ring the bell", "Skip ahead"] { tab.click(label) }

  expect touched(tab) == [] and tab.texts(css("button.picnics")) == ["Picnics 0 emptied"]
  change_seats(tab, 1, 2)
  store_picnic(tab, 200, 6)
  store_picnic(tab, 20, 5)
  expect touched(tab) == ["3 6 left", "20 1 left", "200 emptied"]
  expect tab.texts(css("button.picnics")) == ["Picnics 1 emptied"]
}

test "choosing a picnic ends the lunch on show, and keeps a pudding that has been won" {
  is_won = each(true, false)
  tab = open_picnic(11)
  follow_hints(tab)
  tab.click("Ring the bell")
  if is_won { tab.click("Skip ahead") }
  choose_picnic(tab, 12)
  wait(20s)
  expect is_at(tab, 12) and tab.count(css(".thread, .holes")) == 0
  expect touched(tab) == [if is_won { "11 5 left" } else { "11 6 left" }]
}

test "closing the basket, or choosing the picnic that's open, lets lunch go on" {
  tab = open_picnic(11)
  tab.click("Ring the bell")
  open_basket(tab)
  expect tab.texts(css(".basket [aria-current] b")) == ["11"]
  tab.click(each("Close", "Picnic 11, untouched"))
  expect tab.is_visible("Skip ahead") and not tab.is_visible(css(".basket"))
}

test "the keys move through the basket, which is one stop for Tab" {
  set_time_limit(120s)
  (width, row) = each((1280, 10), (390, 5))
  tab = open_picnic(42)
  tab.resize(width, 800)
  tab.press_in(css("button.picnics"), "enter")
  expect tab.is_focused("Picnic 42, untouched")

  // Asking this also moves the test to a browser that has a layout.
  expect tab.bounding_box(css("#picnic-{42 + row}")).x == tab.bounding_box(css("#picnic-42")).x
  for (key, reached) in [
    ("right", 43), ("down", 43 + row), ("left", 42 + row), ("up", 42), ("home", 1), ("left", 1),
    ("up", 1), ("pagedown", 11), ("end", 200), ("right", 200), ("down", 200), ("pageup", 190),
  ] {
    tab.press(key)
    expect tab.is_focused(css("#picnic-{reached}"))
  }

  expect tab.count(css(".basket .all button:not([tabindex='-1'])")) == 1
  tab.press("shift+tab")
  expect tab.is_focused("Close")
  for key in ["tab", "enter"] { tab.press(key) }

  expect is_at(tab, 190) and tab.is_focused(css("button.picnics"))
  for key in ["enter", "escape", "shift+tab", "enter"] { tab.press(key) }

  expect seated(tab) == "Ada Bert Cora Dev Edie Fred"
}
