import test_tabs { BrowserTab, css, wait }
import ../helpers/playing { change_seats, choose_picnic, open_on_tuesday, open_page, serve, win }
import ../helpers/pointers { Pointer, middle_of, spot_in }
import ../helpers/reading { is_at, lunches_served, motto, seated, today }
import ../helpers/saves { store_emptied_tables, store_friday, store_picnic }
import ../rules/picnics

with test_tabs

test "a double click on Take back takes back one lunch, and a later press takes another" {
  tab = open_on_tuesday()
  change_seats(tab, 4, 5)
  serve(tab)
  tab.click("On to Wednesday")
  wait(1s)
  tab.double_click("Take back")
  expect today(tab) == "Tuesday." and not tab.is_visible(css("dialog"))
  expect seated(tab) == "Bert Ada Cora Edie Dev Fred" and motto(tab) == "Motto: Always"
  expect tab.count(css(".holes")) == 1 and tab.is_visible("Bert, seat 1, unpicked")
  wait(2s)
  tab.click("Take back")
  expect today(tab) == "Monday."
}

fn open_on_friday() -> BrowserTab {
  tab = open_page()
  tab.set_frame_rate(4)
  store_friday(tab)
  tab
}

type Gesture = click | double_click | slow_double_click | double_tap | held_enter

fn make(tab: BrowserTab, gesture: Gesture, control: Str) {
  tab.hover(control)
  match gesture {
    :click => tab.click(control)
    :double_click => tab.double_click(control)
    :slow_double_click => Pointer.mouse.double_press(tab, middle_of(tab, control), 850ms)
    :double_tap => Pointer.finger.double_press(tab, spot_in(tab, control, 10.0, 10.0), 250ms)
    :held_enter => {
      tab.focus(control)
      tab.key_down("enter")
      for _ in 0..5 {
        wait(500ms)
        tab.key_repeat("enter")
      }

      tab.key_up("enter")
    }
  }
}

test "one gesture on any control that takes back loses just one lunch, or else asks first" {
  set_time_limit(120s)
  (control, asks) =
    each(("Take back", false), ("Take back Thursday", false), ("Take back Tuesday", true))
  tab = open_on_friday()
  make(tab, each(Gesture.all), control)
  wait(2s)
  expect tab.is_visible(css("dialog")) == asks
  expect lunches_served(tab) == if asks { 4 } else { 3 }
}

test "a double click on a day doesn't answer a question that opens under it" {
  set_time_limit(120s)
  tab = open_on_friday()
  tab.resize(844, 390)
  tab.click("Take back Tuesday")
  wait(1s)
  answer = tab.bounding_box("Go back")
  tab.click("Cancel")
  tab.scroll_by(css(".cloth"), 0.0, tab.bounding_box("Take back Tuesday").y - answer.y)
  wait(1s)

  spot = spot_in(tab, "Take back Tuesday", 10.0, 15.0)
  Pointer.mouse.double_press(tab, spot, each(100ms, 600ms, 900ms))
  wait(1s)
  expect lunches_served(tab) == 4 and tab.is_visible(css("dialog"))
  Pointer.mouse.press(tab, spot)
  expect lunches_served(tab) == 1
}

test "presses of Take back that are a second apart each count" {
  tab = open_on_friday()
  for left in [3, 2, 1, 0] {
    tab.click("Take back")
    expect lunches_served(tab) == left
    wait(1s)
  }
}

test "a lunch that's rung straight after Take back can be taken back at once" {
  tab = open_on_friday()
  for label in ["Take back", "Ring the bell", "Take back"] { tab.click(label) }
  expect lunches_served(tab) == 3 and tab.is_visible("Ring the bell")
}

test "the first picnic is emptied by following the hints, and Next table opens the second" {
  set_time_limit(120s)
  tab = open_page()
  choose_picnic(tab, 1)
  expect is_at(tab, 1) and today(tab) == "Monday."
  expect tab.count(css(".seat")) == 6 and tab.name_of(css(".picnic-number")) == "Picnic 1"
  for label in ["Ring the bell", "Skip ahead"] { tab.click(label) }

  expect tab.count(css(".holes")) == 0 and tab.is_visible("Ring the bell")
  for _ in 0..6 { win(tab) }

  expect tab.count(css(".holes")) == 6
  expect motto(tab) == "Motto: Kindly leave only a flattened patch"
  expect tab.texts(css("button.picnics")) == ["Picnics 1 emptied"]
  tab.click("Next table")
  expect is_at(tab, 2) and today(tab) == "Monday."
}

fn open_emptied(address: Str, emptied: [picnics.Picnic]) -> BrowserTab {
  tab = open_page()
  store_emptied_tables(tab)
  for picnic in emptied { store_picnic(tab, picnic, 6, is_heard: false) }

  tab.visit(address)
  expect today(tab) == "Sunday."
  tab
}

test "with picnics 200, 1 and 2 emptied, Next table opens 3 from the last, and from the Attic" {
  tab = open_emptied(each("/?picnic=200", "/"), [200, 1, 2])
  tab.click("Next table")
  expect is_at(tab, 3)
}

test "with all the picnics emptied, the button rings the bell" {
  set_time_limit(120s)
  tab = open_emptied(each("/?picnic=77", "/"), picnics.all())
  expect tab.texts(css("button.picnics")) == ["Picnics 200 emptied"]
  for label in ["Ring the bell", "Skip ahead"] { tab.click(label) }

  expect reading.narration(tab) == "It was a very quiet lunch."
}

test "the child who is being unpicked may be excused" {
  tab = open_page()
  change_seats(tab, 1, 2)
  tab.click("Ring the bell")
  wait(6s)
  expect reading.narration(tab) == "Bert may be excused."
}

test "the page says when one child is left, and when there are none" {
  set_time_limit(120s)
  tab = open_page()
  for _ in 0..5 { win(tab) }

  expect today(tab) == "Saturday."
  expect reading.narration(tab)
    == "Only Fred is left, with nowhere else to sit. Ring the bell when you’re ready."
  win(tab)
  expect reading.narration(tab)
    == "Everyone has had pudding. “Always ask before leaving the table.”"
  expect tab.texts(css(".goal")) == [
    "Sunday. There is nobody left to seat. Lunch has been laid all the same, and the bell on the cloth still rings.",
  ]
}
