import test_tabs { css }
import ../helpers/playing { change_seats, open_at, open_page }
import ../helpers/reading { draws }
import ../reader { read_pinafore, read_small_print }
import ../rules/food { Food, Pudding, Sandwich }
import ../rules/samplers { Sampler }

test "the rules explain each habit at the table" with test_tabs {
  tab = open_page()
  tab.click("How to play")
  expect tab.count(css(".manners ul li")) == 6
  expect tab.has_text(
    css(".manners"),
    "Fred swaps across the table. Always swaps with the seat opposite",
  )
  tab.click("Close")
  expect tab.count(css(".manners")) == 0
}

test "at every table, a habit's emblem, words and small print are shown together" with test_tabs {
  sampler = each(Sampler.all)
  tab = open_at(sampler)
  var children = sampler.monday().chairs.map(chair => chair.child)
  change_seats(tab, 1, 4)
  children.swap(0, 3)
  tab.click("How to play")
  for seat, child in children {
    (habit, row) = (child.habit, "li:nth-child({seat + 1})")
    expect draws(tab, ".manners ul {row}", emblem(habit))
    expect tab.texts(css(".manners ul {row}"))
      == ["{child.name} {habit.words}. {small_print(habit)}"]
    expect tab.attribute(css(".turns {row} .who"), "data-tip") == small_print(habit)
  }
}

// The reader has these by heart. Whoever rewords one has to see that reader.tests still agrees.
test "the general rules are those that the reader plays by" with test_tabs {
  tab = open_page()
  expect tab.texts(css("#turns")) == ["Turns go left (clockwise), twice round"]
  tab.click("How to play")
  for rule in [
    "Seats 1 to 6 each take a turn, and then go round once more.",
    "a child swaps plates if their habit says so, and nobody may refuse.",
    "left is clockwise, the way the arrows point.",
    "It takes no turn, and swaps only when it’s offered the sandwich of the day.",
    "The first child to hold the pudding is unpicked, and lunch is over.",
    "Their place can’t be moved again. It keeps its habit, but it can’t eat.",
  ] {
    expect tab.has_text(css(".manners ol"), rule)
  }
}

test "the rules say what Own seats does" with test_tabs {
  tab = open_page()
  tab.click("How to play")
  for rule in [
    "Own seats sends the children back to the seats that they began in",
    "An empty place stays where it is",
  ] {
    expect tab.has_text(css(".manners ol"), rule)
  }
}

test "the small print names just the foods that a habit passes on" {
  for served in Sandwich.all.map(it => Food.sandwich(it))
      + Pudding.all.map(it => Food.pudding(it)) {
    label = served.label()
    name = if served is :pudding(_) { label.cut(' ').1 else label } else { label }
    expect small_print(:passes_crusts).contains(name) == (served.shape() == :crusted)
    expect small_print(:passes_triangles).contains(name) == (served.shape() == :triangle)
    expect small_print(:pushes_smelly).contains(name) == served.is_smelly()
  }
}

// story.tests compares the pinafore's reading with what the habit does.
test "the small print means the same as the words on the pinafore" {
  habit = each(Habit.all)
  expect read_pinafore(habit.words) is not none
  expect read_small_print(small_print(habit)) == read_pinafore(habit.words)
}
