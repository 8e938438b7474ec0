import test_tabs { BrowserTab, becomes_true, css, wait }
import ../helpers {
  change_seats, draws, follow_hints, motto, narration, open_at, open_on_tuesday, open_page, seated,
  serve,
}
import ../rules/samplers { Sampler }

with test_tabs

fn thread_left(tab: BrowserTab) -> Int { (tab.attribute(css(".smiling .sheen"), "d") else "").size }

test "whoever gets the pudding smiles, is slowly unpicked, and adds a word to the motto" {
  tab = open_page()
  change_seats(tab, 1, 2)
  tab.click("Ring the bell")
  wait(2s)
  expect narration(tab) == "Bert gets the blancmange, and smiles."
  whole = thread_left(tab)
  wait(5s)
  expect 0 < thread_left(tab) < whole
  expect motto(tab) == "Motto: "
  wait(10s)
  expect thread_left(tab) == 0
  expect (tab.attribute(css(".holes"), "d") else "").size > 1000
  expect narration(tab) == "Bert has had pudding. The empty place still passes triangles right."
  expect motto(tab) == "Motto: Always"
}

test "an empty place can't be moved, and goes on trading" {
  tab = open_on_tuesday()
  change_seats(tab, 3, 1)
  expect narration(tab) == "Bert’s seat can never be moved again. It still passes triangles right."
  change_seats(tab, 1, 3)
  expect seated(tab) == "Bert Ada Cora Dev Edie Fred"

  // With Fred out of the way, the place still has Cora's cress in the second round.
  tab.press_in("Cora, seat 3", "enter")
  change_seats(tab, 5, 6)
  tab.click("Ring the bell")
  expect becomes_true(
    20s,
    () => narration(tab) == "Bert’s place offers the cress, but the seventh place declines.",
  )
}

test "an empty place can't be dragged, or dropped on" {
  tab = open_on_tuesday()
  tab.drag("Bert, seat 1, unpicked", "Fred, seat 6")
  tab.drag("Fred, seat 6", "Bert, seat 1, unpicked")
  expect seated(tab) == "Bert Ada Cora Dev Edie Fred"
}

test "the habit stays sewn when the child has gone" {
  tab = open_on_tuesday()

  // Bert's habit has an orange triangle, and his dress was the color of wine.
  expect tab.count(css(".seat.absent [stroke='#e2711d']")) > 0
  expect tab.count(css(".seat.absent [stroke='#87222f']")) == 0
}

test "each seat draws its own child, and an empty one keeps their emblem" {
  set_time_limit(120s)
  sampler = each(Sampler.all)
  tab = open_at(sampler)
  follow_hints(tab)
  serve(tab)
  expect tab.count(css(".holes")) == 1
  for chair in sampler.monday().chairs {
    child = chair.child
    button = ".seat button[aria-label^='{child.name},']"
    is_unpicked = tab.count(css("{button} .holes")) == 1
    expect draws(tab, button, if is_unpicked { emblem_on(child) } else { portrait(sampler, child) })
    expect tab.texts(css("{button} .habit")) == [child.habit.words]
  }
}
