// What Hint says and marks. rules/advice.tests has the advice itself.
import test_tabs { BrowserTab, css }
import ./helpers/playing { change_seats, interrupt, open_on_saved_tuesday, open_page }
import ./helpers/reading { held, in_seat, narration, seated }

with test_tabs

test "a hint names a child and a seat, and then says when to ring" {
  tab = open_page()
  tab.click("Hint")
  expect narration(tab) == "Perhaps Bert would be more comfortable in seat 1."
  change_seats(tab, 2, 1)
  expect seated(tab) == "Bert Ada Cora Dev Edie Fred"
  tab.click("Hint")
  expect narration(tab) == "Everyone is sitting just as they should. Ring the bell."
}

test "pressing the child and the seat that a hint marks, in either order, takes its advice" {
  set_time_limit(120s)
  tab = open_page()
  tab.click("Hint")
  expect tab.has_text("Bert, seat 2", "move Bert") and tab.has_text("Ada, seat 1", "to seat 1")
  for label in each(["Bert, seat 2", "Ada, seat 1"], ["Ada, seat 1", "Bert, seat 2"]) {
    tab.click(label)
  }

  expect seated(tab) == "Bert Ada Cora Dev Edie Fred"
  expect held(tab) == 0 and tab.count(css(".hinted, .mark")) == 0
}

type Prelude = nothing | holding_the_child | holding_the_seat | holding_another | hint | lunch

type Way = child_first | seat_first | drag_child | drag_seat

test "whatever came before a hint, each way of changing places takes its advice" {
  set_time_limit(120s)
  tab = open_on_saved_tuesday()
  match each(Prelude.all) {
    :nothing => {}
    :holding_the_child => tab.press_in(in_seat(5), "enter")
    :holding_the_seat => tab.press_in(in_seat(4), "enter")
    :holding_another => tab.press_in(in_seat(2), "enter")
    :hint => tab.click("Hint")
    :lunch => for label in ["Ring the bell", "Skip ahead", "Turn 3"] { tab.click(label) }
  }

  tab.click("Hint")
  expect narration(tab) == "Perhaps Edie would be more comfortable in seat 4."
  expect held(tab) == 0
  match each(Way.all) {
    :child_first => change_seats(tab, 5, 4)
    :seat_first => change_seats(tab, 4, 5)
    :drag_child => tab.drag(in_seat(5), in_seat(4))
    :drag_seat => tab.drag(in_seat(4), in_seat(5))
  }

  expect seated(tab) == "Bert Ada Cora Edie Dev Fred"
  expect held(tab) == 0 and tab.count(css(".hinted, .mark")) == 0
}

fn is_marked(tab: BrowserTab) -> Bool {
  tab.count(css(".hinted")) == 2
    and tab.count(css(".hinted .mark")) == 2
    and tab.has_text(in_seat(5), "move Edie")
    and tab.has_text(in_seat(4), "to seat 4")
}

test "a hint's marks stay while children are picked up and put down, or a turn is looked at" {
  tab = open_on_saved_tuesday()
  for label in ["Ring the bell", "Skip ahead", "Hint"] { tab.click(label) }
  for control in [in_seat(5), in_seat(5), in_seat(2), in_seat(1), "Turn 3"] {
    tab.press_in(control, "enter")
    expect is_marked(tab)
  }
}

type Sequel = other_seats | bell | take_back | earlier_day | other_table | other_tab

test "a hint's marks go when seats change, the bell rings, or another day or table is shown" {
  tab = open_on_saved_tuesday()
  tab.click("Hint")
  expect is_marked(tab)
  match each(Sequel.all) {
    :other_seats => change_seats(tab, 2, 3)
    :bell => interrupt(tab, :bell)
    :take_back => interrupt(tab, :take_back)
    :earlier_day => tab.click("Take back Monday")
    :other_table => interrupt(tab, :other_table)
    :other_tab => interrupt(tab, :other_tab)
  }

  expect tab.count(css(".hinted, .mark")) == 0
}
