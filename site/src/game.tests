import test_tabs { becomes_true, css, wait }
import ./helpers/playing { follow_hints, open_on_tuesday, open_page, serve }
import ./helpers/reading { left_at_tables, motto, narration, plates, seated }

with test_tabs

// The first lunch, if nobody is moved. This was worked out by hand.
const monday: [Str; 12] = [
  "Ada gives Bert the sardine, and gets the strawberry jam.",
  "Bert has no triangle to pass, and keeps the sardine.",
  "Cora gives Ada the cheese, and gets the strawberry jam.",
  "Dev gives Fred the egg, and gets the cress.",
  "Edie gives Cora the plum jam, and gets the strawberry jam.",
  "Fred gives Ada the egg, and gets the cheese.",
  "Ada has no crusts to pass, and keeps the egg.",
  "Bert has no triangle to pass, and keeps the sardine.",
  "Cora gives Ada the plum jam, and gets the egg.",
  "Dev gives Fred the cress, and gets the cheese.",
  "Edie gives Ada the strawberry jam, and gets the plum jam.",
  "Fred gives Ada the cress, and gets the strawberry jam.",
]

test "the bell plays each turn in order, and lights its seat's number" {
  tab = open_page()
  tab.click("Ring the bell")
  for index, line in monday {
    expect becomes_true(2s, () => narration(tab) == line)
    expect tab.texts(css(".seat-number.current")) == ["{index % 6 + 1}"]
  }

  wait(2s)
  expect narration(tab) == "No pudding. The strawberry jam ended up with Fred. Try other seats."
  expect plates(tab)
    == ["cress", "sardine", "egg", "cheese", "plum jam", "strawberry jam", "blancmange"]
  expect tab.count(css(".thread")) == 18
}

test "the same seven foods are drawn in every frame" {
  tab = open_page()
  laid = plates(tab).sorted()
  tab.click("The stitched bell")
  always(() => plates(tab).sorted() == laid, () => wait(20s))
}

test "a thread has its sandwich's color, and runs from its old plate to its new one" {
  tab = open_page()
  tab.click("Ring the bell")
  wait(2s)
  sardine = tab.attribute(css(".floss[stroke='#2f62a3']"), "d") else ""
  expect sardine.starts_with("M121.0,59.0Q") and sardine.ends_with(" 127.0,85.0")
}

test "nobody moves during lunch, and a move afterward clears the threads" {
  tab = open_page()
  tab.click("Ring the bell")
  expect tab.is_disabled("Ada, seat 1")
  tab.click("Skip ahead")
  expect tab.count(css(".thread")) == 18
  playing.change_seats(tab, 1, 3)
  expect seated(tab) == "Cora Bert Ada Dev Edie Fred"
  expect plates(tab)[..3] == ["cheese", "strawberry jam", "sardine"]
  expect tab.count(css(".thread")) == 0
}

test "ringing again after looking back plays the same lunch from its start" {
  tab = open_page()
  for label in ["Ring the bell", "Skip ahead", "Turn 9", "Ring the bell"] { tab.click(label) }
  expect narration(tab) == monday[0] and plates(tab)[..2] == ["sardine", "strawberry jam"]
}

test "a whole week empties the table and finishes the motto, and Sunday's bell still rings" {
  set_time_limit(120s)
  tab = open_page()
  for tomorrow in ["Tuesday", "Wednesday", "Thursday", "Friday", "Saturday", "Sunday"] {
    follow_hints(tab)
    serve(tab)
    tab.click("On to {tomorrow}")
  }

  expect tab.count(css(".holes")) == 6 and tab.is_disabled("Hint")
  expect motto(tab) == "Motto: Always ask before leaving the table"
  tab.click("The stitched bell")
  wait(20s)
  expect narration(tab) == "It was a very quiet lunch."
  expect tab.count(css("button.turn")) == 12
  tab.click("Next table")
  expect seated(tab) == "Gus Hetty Ivo June Kit Lola"
  expect left_at_tables(tab)[..2] == ["emptied", "6 left"]
}

test "pressing things at random never breaks the page" {
  set_time_limit(120s)
  tab = open_on_tuesday()
  tab.run_random_steps(80)
  expect tab.count(css(".dish")) == 7 and tab.count(css(".seat")) == 6
}
