import test_tabs { css }
import ../helpers { open_page }
import ../reader { read_pinafore, read_small_print }
import ../rules/food { Food, Pudding, Sandwich }

test "the rules explain each habit at the table" with test_tabs {
  tab = open_page()
  tab.click("How to play")
  expect tab.count(css(".manners ul li")) == 6
  expect tab.has_text(
    css(".manners"),
    "Fred swaps across the table. Always swaps with the seat opposite",
  )
  tab.click("Close")
  expect tab.count(css(".manners")) == 0
}

test "the small print names just the foods that a habit passes on" {
  for served in Sandwich.all.map(it => Food.sandwich(it))
      + Pudding.all.map(it => Food.pudding(it)) {
    label = served.label()
    name = if served is :pudding(_) { label.cut(' ').1 else label } else { label }
    expect small_print(:passes_crusts).contains(name) == (served.shape() == :crusted)
    expect small_print(:passes_triangles).contains(name) == (served.shape() == :triangle)
    expect small_print(:pushes_smelly).contains(name) == served.is_smelly()
  }
}

// story.tests compares the pinafore's reading with what the habit does.
test "the small print means the same as the words on the pinafore" {
  habit = each(Habit.all)
  expect read_pinafore(habit.words) is not none
  expect read_small_print(small_print(habit)) == read_pinafore(habit.words)
}
