import test_tabs { css, open_tab, wait }
import ./helpers/playing { open_on_tuesday, open_page }
import ./helpers/reading { motto, narration, plates, tips_by_keyboard }
import ./panel/manners { small_print }
import ./rules/seating { Habit }

with test_tabs

test "the page opens on the cloth" {
  tab = open_tab("/")
  expect tab.texts(css("h1")) == ["Whoever Gets the Pudding"]
  expect tab.is_visible(css(".cloth"))
}

test "each child's sandwich is laid, and the pudding's price is shown" {
  tab = open_tab("/")
  expect plates(tab)
    == ["sardine", "strawberry jam", "cheese", "egg", "plum jam", "cress", "blancmange"]
  expect tab.texts(css(".price b")) == ["blancmange", "strawberry jam"]
}

test "every tooltip can be reached by keyboard, unless How to play says the same" {
  set_time_limit(120s)
  tab = open_on_tuesday()
  if each(false, true) {
    for label in ["Ring the bell", "Skip ahead"] { tab.click(label) }
  }

  known = tips_by_keyboard(tab) + Habit.all.map(habit => "{small_print(habit)}")
  others = known.map(tip => ":not([data-tip='{tip}'])").join("")
  expect tab.count(css("[data-tip]")) > 0 and tab.count(css("[data-tip]{others}")) == 0
}

test "README.md's example wins Monday as it says" {
  tab = open_page()
  tab.drag("Bert, seat 2", "Ada, seat 1")
  tab.click("Ring the bell")
  expect narration(tab)
    == "Bert gives the seventh place the strawberry jam, and gets the blancmange."
  wait(20s)
  tab.click("On to Tuesday")
  expect tab.is_visible("Bert, seat 1, unpicked") and motto(tab) == "Motto: Always"
}
