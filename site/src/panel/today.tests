import test_tabs { BrowserTab, css, wait }
import ../helpers/playing { change_seats, choose_picnic, open_page, win }
import ../helpers/reading { is_at, motto, today }
import ../helpers/saves { store_emptied_tables, store_picnic }
import ../rules/picnics

with test_tabs

test "the first picnic is emptied by following the hints, and Next table opens the second" {
  set_time_limit(120s)
  tab = open_page()
  choose_picnic(tab, 1)
  expect is_at(tab, 1) and today(tab) == "Monday."
  expect tab.count(css(".seat")) == 6 and tab.name_of(css(".picnic-number")) == "Picnic 1"
  for label in ["Ring the bell", "Skip ahead"] { tab.click(label) }

  expect tab.count(css(".holes")) == 0 and tab.is_visible("Ring the bell")
  for _ in 0..6 { win(tab) }

  expect tab.count(css(".holes")) == 6
  expect motto(tab) == "Motto: Kindly leave only a flattened patch"
  expect tab.texts(css("button.picnics")) == ["Picnics 1 emptied"]
  tab.click("Next table")
  expect is_at(tab, 2) and today(tab) == "Monday."
}

fn open_emptied(address: Str, emptied: [picnics.Picnic]) -> BrowserTab {
  tab = open_page()
  store_emptied_tables(tab)
  for picnic in emptied { store_picnic(tab, picnic, 6, is_heard: false) }

  tab.visit(address)
  expect today(tab) == "Sunday."
  tab
}

test "with picnics 200, 1 and 2 emptied, Next table opens 3 from the last, and from the Attic" {
  tab = open_emptied(each("/?picnic=200", "/"), [200, 1, 2])
  tab.click("Next table")
  expect is_at(tab, 3)
}

test "with all the picnics emptied, the button rings the bell" {
  set_time_limit(120s)
  tab = open_emptied(each("/?picnic=77", "/"), picnics.all())
  expect tab.texts(css("button.picnics")) == ["Picnics 200 emptied"]
  for label in ["Ring the bell", "Skip ahead"] { tab.click(label) }

  expect reading.narration(tab) == "It was a very quiet lunch."
}

test "the child who is being unpicked may be excused" {
  tab = open_page()
  change_seats(tab, 1, 2)
  tab.click("Ring the bell")
  wait(6s)
  expect reading.narration(tab) == "Bert may be excused."
}

test "the page says when one child is left, and when there are none" {
  set_time_limit(120s)
  tab = open_page()
  for _ in 0..5 { win(tab) }

  expect today(tab) == "Saturday."
  expect reading.narration(tab)
    == "Only Fred is left, with nowhere else to sit. Ring the bell when you’re ready."
  win(tab)
  expect reading.narration(tab)
    == "Everyone has had pudding. “Always ask before leaving the table.”"
  expect tab.texts(css(".goal")) == [
    "Sunday. There is nobody left to seat. Lunch has been laid all the same, and the bell on the cloth still rings.",
  ]
}
