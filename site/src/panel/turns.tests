import test_tabs { css, wait }
import ../helpers/playing { change_seats, open_page }
import ../helpers/reading { narration, plates }

with test_tabs

test "the order of turns follows the seats" {
  tab = open_page()
  change_seats(tab, 1, 6)
  expect tab.texts(css(".turns .who")) == [
    "Fred, 10, swaps across the table",
    "Bert, 6, passes triangles right",
    "Cora, 7, trades only with someone smaller",
    "Dev, 8, reaches two places left",
    "Edie, 9, takes anything with jam",
    "Ada, 5, passes crusts left",
  ]
}

test "a turn is listed once it has been played, with what that seat got" {
  tab = open_page()
  tab.click("Ring the bell")
  wait(5s)
  expect tab.count(css("button.turn")) == 3
  expect tab.attribute(css(".turn.idle"), "aria-label") == "Turn 2"

  // Ada gave up the blue sardine, and got the red jam.
  expect tab.count(css("[aria-label='Turn 1'] [stroke='#c2242f']")) > 0
  expect tab.count(css("[aria-label='Turn 2'] [stroke='#2f62a3']")) > 0
}

test "pressing a turn winds the cloth back to it, and pressing it again returns to the end" {
  tab = open_page()
  tab.click("Ring the bell")
  tab.click("Skip ahead")
  tab.click("Turn 3")
  expect narration(tab) == "Cora gives Ada the cheese, and gets the strawberry jam."
  expect plates(tab)[..4] == ["cheese", "sardine", "strawberry jam", "egg"]
  expect tab.count(css(".thread")) == 4
  tab.click("Turn 3")
  expect tab.count(css(".thread")) == 18
}

test "after lunch, the list still shows what each seat began with" {
  tab = open_page()
  tab.click("Ring the bell")
  tab.click("Skip ahead")
  expect plates(tab)[0] == "cress"
  expect tab.attribute(css(".turns li:first-child .brought"), "aria-label") == "brings sardine"
}
