import test_tabs { becomes_true, css, wait }
import ../helpers/playing { change_seats, follow_hints, open_on_tuesday, open_page, serve }
import ../helpers/reading { lunches_served, motto, narration, plates, seated, tips_by_keyboard }
import ../helpers/saves { store_nursery }
import ../rules/seating { Seat }

with test_tabs

test "a lunch can be taken back while it's traded, smiled at, unpicked, sewn or over" {
  tab = open_page()
  expect tab.is_disabled("Take back")
  change_seats(tab, 1, 2)
  laid = plates(tab)
  tab.click("Ring the bell")
  wait(each(500ms, 2s, 6s, 14s, 20s))
  tab.click("Take back")
  wait(20s)
  expect plates(tab) == laid and motto(tab) == "Motto: "
  expect tab.count(css(".thread, .holes, .calendar button")) == 0
  expect not tab.is_disabled("Bert, seat 1") and tab.is_visible("Ring the bell")
}

test "taking back a lunch that fed nobody leaves yesterday's alone, until it's pressed again" {
  tab = open_on_tuesday()
  for label in ["Ring the bell", "Skip ahead", "Take back"] { tab.click(label) }
  expect tab.texts(css(".calendar i")) == ["Bert"]
  wait(1s)
  tab.click("Take back")
  expect narration(tab) == "Bert is sewn back in, and remembers nothing."
  expect tab.texts(css(".calendar .today small")) == ["Mon"]
}

test "going back several days asks first, and restores that day's seats" {
  tab = open_on_tuesday()
  change_seats(tab, 4, 5)
  serve(tab)
  tab.click("Take back Monday")
  tab.click("Cancel")
  expect tab.texts(css(".calendar i")) == ["Bert", "Dev"] and motto(tab) == "Motto: Always ask"
  tab.click("Take back Monday")
  tab.click("Go back")
  expect seated(tab) == "Bert Ada Cora Dev Edie Fred"
  expect tab.count(css(".holes")) == 0
}

test "a pudding that's won behind the question isn't taken back without asking" {
  tab = open_on_tuesday()
  tab.set_frame_rate(4)
  change_seats(tab, 4, 5)
  serve(tab)
  tab.click("On to Wednesday")
  follow_hints(tab)
  tab.click("Ring the bell")
  tab.click("Take back Monday")
  expect tab.has_text(css("dialog"), "the 1 lunch after it")
  expect becomes_true(30s, () => lunches_served(tab) == 3)
  tab.click("Go back")
  expect lunches_served(tab) == 3
  expect tab.has_text(css("dialog"), "the 2 lunches after it")
  tab.click("Cancel")
  expect lunches_served(tab) == 3
}

type LunchCount = Int where 0 <= it <= 6

// `counts` has the lunches served when the day is pressed, and then at each answer, as
// another tab saves them.
fn go_back(day: Seat, counts: [LunchCount; 3]) {
  tab = open_page()
  store_nursery(tab, max(day + 1, counts[0]), is_seated_to_win: true)
  tab.press_in("Take back {day_names[day]}", "enter")
  expect tab.is_visible(css("dialog")) == (counts[0] > day + 1)
  for served in counts[1..] {
    store_nursery(tab, served, is_seated_to_win: true)
    question = tab.texts(css("dialog")).first() else return
    agreed = question.words().list().filter_map(word => word.to_int())[0]
    tab.press_in("Go back", "enter")
    is_covered = served <= day + 1 + agreed
    expect lunches_served(tab) == if is_covered { min(day, served) } else { served }
    expect tab.is_visible(css("dialog")) == not is_covered
  }
}

test "however the week changes behind the question, going back loses no more than was agreed" (
  day: Seat,
  counts: [LunchCount; 3],
) {
  set_time_limit(120s)
  go_back(day, counts)
}

test "a pudding that another tab wins behind the question is asked about too" {
  go_back(0, [2, 3, 0])
}

test "the keyboard can find out a later day's price" {
  expect tips_by_keyboard(open_page()).has("apple pie, for cheese")
}
