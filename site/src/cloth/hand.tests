// Moving children by presses, by the mouse's drags and by a finger's.
import test_tabs { BrowserTab, becomes_true, css, open_tab, wait }
import ../helpers/arrows { compass }
import ../helpers/playing {
  Interruption, change_seats, interrupt, open_on_phone, open_on_saved_tuesday, open_on_tuesday,
  open_page, serve,
}
import ../helpers/pointers { Pointer, Spot, middle_of }
import ../helpers/reading { carried, held, in_seat, is_hand_empty, narration, seated, today }
import ../helpers/saves { store_nursery }

with test_tabs

const bert_stays = "Bert’s seat can never be moved again. It still passes triangles right."
const cora_is_held = "Who should Cora change places with?"

test "pressing one child and then another makes them change places" {
  tab = open_tab("/")
  tab.click("Bert, seat 2")
  tab.click("Edie, seat 5")
  expect seated(tab) == "Ada Edie Cora Dev Bert Fred"
  expect tab.is_focused("Edie, seat 2")
}

test "pressing a child twice puts them down again" {
  tab = open_tab("/")
  tab.click("Bert, seat 2")
  expect tab.attribute("Bert, seat 2", "aria-pressed") == "true"
  tab.click("Bert, seat 2")
  tab.click("Edie, seat 5")
  expect seated(tab) == "Ada Bert Cora Dev Edie Fred"
}

test "pressing two children slowly swaps them" {
  (first, second) = each((0s, 350ms), (1500ms, 1500ms))
  tab = open_on_phone(390, 800)
  Pointer.finger.press(tab, middle_of(tab, in_seat(1)), lasting: first)
  Pointer.finger.press(tab, middle_of(tab, in_seat(2)), lasting: second)
  expect seated(tab) == "Bert Ada Cora Dev Edie Fred" and is_hand_empty(tab)
}

test "clicking two children swaps them, though the mouse slips" {
  (first, second) = each((6.0, 0.0), (0.0, 6.0), (6.0, 6.0))
  tab = open_page()
  Pointer.mouse.press(tab, middle_of(tab, in_seat(1)), slip: first)
  Pointer.mouse.press(tab, middle_of(tab, in_seat(2)), slip: second)
  expect seated(tab) == "Bert Ada Cora Dev Edie Fred" and is_hand_empty(tab)
}

test "a slow press puts down the child who is held, and so does dragging another" {
  tab = open_on_phone(390, 800)
  tab.tap("Cora, seat 3")
  wait(1s)
  Pointer.finger.press(tab, middle_of(tab, "Cora, seat 3"), lasting: 500ms)
  expect seated(tab) == "Ada Bert Cora Dev Edie Fred" and is_hand_empty(tab)
  tab.tap("Cora, seat 3")
  expect held(tab) == 1 and carried(tab) == 0
  Pointer.finger.drag(tab, middle_of(tab, "Edie, seat 5"), middle_of(tab, "Fred, seat 6"))
  expect seated(tab) == "Ada Bert Cora Dev Fred Edie" and is_hand_empty(tab)
}

test "a press that strays up to 10 pixels does what a key does, however long it lasts" {
  set_time_limit(120s)
  (pointer, (lasting, slip)) = (each(Pointer.all), each((0s, 10.0), (400ms, 6.0), (3s, 0.0)))
  (tab, by_key) = (open_on_saved_tuesday(), open_on_saved_tuesday(browser: "other"))

  // These put a child down, try an empty place, and swap two pairs.
  for step, number in [2, 2, 3, 1, 4, 5, 6, 2] {
    box = tab.bounding_box(in_seat(number))

    // Every other press slips off the edge of the child.
    inset = if step % 2 == 0 { 4.0 } else { box.width / 2.0 }
    spot = Spot { x: (box.x + box.width - inset).round(), y: (box.y + box.height / 2.0).round() }
    pointer.press(tab, spot, lasting: lasting, slip: slip)
    by_key.press_in(in_seat(number), "enter")
    expect tab.screen() == by_key.screen()
    wait(1s)
  }

  expect seated(tab) == "Bert Fred Cora Edie Dev Ada"
}

test "a press that strays further is a drag, even if it comes back" {
  (pointer, comes_back) = (each(Pointer.all), each(false, true))
  tab = open_page()
  tab.press_in(in_seat(1), "enter")
  from = middle_of(tab, in_seat(2))
  pointer.down(tab, from)
  pointer.move(tab, Spot { ..from, y: from.y + if comes_back { 30.0 } else { 11.0 } })
  if comes_back { pointer.move(tab, from) }
  pointer.up(tab)
  expect seated(tab) == "Ada Bert Cora Dev Edie Fred" and is_hand_empty(tab)
}

test "a press on an empty place puts down whoever is held, unless it strays over 10 pixels" {
  (slip, said, holding) = each((20.0, cora_is_held, 1), (6.0, bert_stays, 0))
  tab = open_on_tuesday()
  tab.click("Cora, seat 3")
  Pointer.mouse.press(tab, middle_of(tab, in_seat(1)), slip: slip)
  expect narration(tab) == said and held(tab) == holding and carried(tab) == 0
  expect seated(tab) == "Bert Ada Cora Dev Edie Fred"
}

test "a press picks nobody up if it's the right button, or the bell rings before it's let go" {
  tab = open_page()
  tab.right_click(in_seat(1))
  expect is_hand_empty(tab)
  tab.hover(in_seat(1))
  tab.pointer_down()
  interrupt(tab, :bell)
  tab.pointer_up()
  expect is_hand_empty(tab)
}

test "a child who is held when the bell rings is put down" {
  tab = open_page()
  tab.press_in("Ada, seat 1", "enter")
  tab.click("Ring the bell")
  expect tab.is_disabled("Hint") and tab.is_disabled("The stitched bell")
  tab.click("Skip ahead")
  tab.press_in("Dev, seat 4", "enter")
  expect seated(tab) == "Ada Bert Cora Dev Edie Fred"
}

test "a child can be dragged onto another, and goes home if dropped anywhere else" {
  tab = open_tab("/")
  tab.drag("Ada, seat 1", "Dev, seat 4")
  wait(1s)
  expect seated(tab) == "Dev Bert Cora Ada Edie Fred"
  tab.drag("Bert, seat 2", css("h1"))
  expect seated(tab) == "Dev Bert Cora Ada Edie Fred"
  expect is_hand_empty(tab)
}

test "a child who is dropped on a seat's sandwich takes that seat, and on the pudding goes home" {
  (dish, after) = each((4, "Dev Bert Cora Ada Edie Fred"), (7, "Ada Bert Cora Dev Edie Fred"))
  tab = open_page()
  food = css(".dish[data-place='{dish}']")
  Pointer.mouse.drag(tab, middle_of(tab, in_seat(1)), middle_of(tab, food))
  expect seated(tab) == after and is_hand_empty(tab)
}

test "an empty place can't be dragged, or dropped on" {
  tab = open_on_tuesday()
  tab.drag("Bert, seat 1, unpicked", "Fred, seat 6")
  tab.drag("Fred, seat 6", "Bert, seat 1, unpicked")
  expect seated(tab) == "Bert Ada Cora Dev Edie Fred"
}

test "Escape puts down a child who is held or being dragged" {
  tab = open_tab("/")
  tab.click("Bert, seat 2")
  tab.press("escape")
  expect tab.attribute("Bert, seat 2", "aria-pressed") == "false"
  tab.hover("Ada, seat 1")
  tab.pointer_down()
  tab.hover("Dev, seat 4")
  expect carried(tab) == 1
  tab.press("escape")
  tab.pointer_up()
  expect seated(tab) == "Ada Bert Cora Dev Edie Fred" and carried(tab) == 0
}

test "a child who is being dragged when the bell rings goes home, and lunch goes on" {
  tab = open_page()
  tab.hover("Ada, seat 1")
  tab.pointer_down()
  tab.hover("Dev, seat 4")
  expect carried(tab) == 1
  tab.press_in("Ring the bell", "enter")
  expect carried(tab) == 0
  tab.pointer_up()
  expect seated(tab) == "Ada Bert Cora Dev Edie Fred" and carried(tab) == 0
  expect becomes_true(
    2s,
    () => narration(tab) == "Bert has no triangle to pass, and keeps the sardine.",
  )
}

test "a child who is being dragged is unpicked in their own seat" {
  set_time_limit(120s)
  tab = open_page()
  change_seats(tab, 1, 2)
  tab.hover("Bert, seat 1")
  tab.pointer_down()
  tab.hover("Dev, seat 4")
  expect carried(tab) == 1
  for label in ["Ring the bell", "Skip ahead", "Skip ahead"] { tab.press_in(label, "enter") }
  expect tab.count(css(".holes")) == 1 and carried(tab) == 0
}

test "whatever interrupts a drag, only the child who was lifted is carried, and only while they may move" {
  set_time_limit(120s)
  (interruption, is_lifted_first) = (each(Interruption.all), each(true, false))
  tab = open_page()
  tab.set_frame_rate(2)

  // It's Tuesday, and Dev would get the pudding, in seat 5.
  store_nursery(tab, 1, is_seated_to_win: true)
  tab.hover("Dev, seat 5")
  tab.pointer_down()
  if is_lifted_first { tab.hover(in_seat(2)) }
  interrupt(tab, interruption)
  var names = seated(tab).split(' ').list().map(name => "{name}")
  tab.hover(in_seat(3))

  expect tab.count(css(".carried .holes, .carried :disabled")) == 0
  if carried(tab) == 1 {
    expect names[4] == "Dev" or not is_lifted_first
    names.swap(4, 2)
  } else {
    expect interruption != :nothing
  }

  tab.pointer_up()
  expect seated(tab) == names.join(" ")
  expect is_hand_empty(tab)
}

fn scrolled(tab: BrowserTab) -> F64 { -tab.bounding_box(css("html")).y }

test "a finger that sets off from a child at once drags them, and the page stays where it is" {
  (child, after) = each(
    ("Cora, seat 3", "Cora Bert Ada Dev Edie Fred"),
    ("Fred, seat 6", "Fred Bert Cora Dev Edie Ada"),
  )
  tab = open_on_phone(390, 800)
  Pointer.finger.drag(tab, middle_of(tab, child), middle_of(tab, "Ada, seat 1"))
  expect seated(tab) == after and scrolled(tab) == 0.0
}

test "a finger drags a child however late it sets off, unless the touch is interrupted" {
  set_time_limit(120s)
  is_interrupted = each(false, true)
  tab = open_page()
  tab.finger_down(in_seat(1), 50.0, 50.0)
  wait(1s)
  tab.finger_move(in_seat(4), 50.0, 50.0)
  expect carried(tab) == 1
  if is_interrupted { tab.cancel_touch() } else { tab.finger_up() }
  expect seated(tab)
    == if is_interrupted { "Ada Bert Cora Dev Edie Fred" } else { "Dev Bert Cora Ada Edie Fred" }
  expect is_hand_empty(tab)
}

test "a second finger doesn't disturb a drag" {
  tab = open_page()
  tab.finger_down(in_seat(1), 50.0, 50.0)
  tab.finger_move(in_seat(3), 50.0, 50.0)
  tab.finger_down(in_seat(5), 50.0, 50.0, finger: 2)
  tab.finger_up(finger: 2)
  tab.finger_move(in_seat(4), 50.0, 50.0)
  tab.finger_up()
  expect seated(tab) == "Dev Bert Cora Ada Edie Fred" and is_hand_empty(tab)
}

test "a swipe from the middle of the table scrolls the page, and moves nobody" {
  tab = open_on_phone(390, 800)
  from = middle_of(tab, css(".cloth"))
  Pointer.finger.drag(tab, from, Spot { ..from, y: from.y - 150.0 })
  expect seated(tab) == "Ada Bert Cora Dev Edie Fred" and scrolled(tab) > 100.0
}

test "a finger that swipes from an empty place doesn't scroll the page under a drag" {
  tab = open_on_phone(390, 800)
  store_nursery(tab, 1)
  Pointer.mouse.down(tab, middle_of(tab, in_seat(3)))
  Pointer.mouse.move(tab, middle_of(tab, in_seat(4)))
  from = middle_of(tab, in_seat(1))
  Pointer.finger.drag(tab, from, Spot { ..from, y: from.y - 60.0 })
  expect scrolled(tab) == 0.0
  Pointer.mouse.up(tab)
  expect seated(tab) == "Bert Ada Dev Cora Edie Fred"
}

type Time = before_lunch | during_lunch | after_failure | after_pudding

test "a finger drags whoever can be moved, in any direction, and scrolls from any other seat" {
  set_time_limit(120s)
  time = each(Time.all)
  tab = open_on_phone(390, 800)

  // It's Tuesday, Bert is unpicked from seat 1, and Dev would get the pudding.
  store_nursery(tab, 1, is_seated_to_win: true)
  if time == :after_failure { change_seats(tab, 4, 5) }
  if time != :before_lunch { tab.press_in("Ring the bell", "enter") }
  while time != :during_lunch and tab.is_visible("Skip ahead") {
    tab.press_in("Skip ahead", "enter")
  }

  for number in 1..=6 {
    is_empty = number == 1 or (time == :after_pudding and number == 5)
    can_move = time != :during_lunch and not is_empty

    // Between them, the children go all eight ways.
    ways: List<(Int, Int)> = if can_move {
      [compass[number], compass[(number + 4) % 8]]
    } else {
      [(0, -1)]
    }

    for (right, down) in ways {
      (from, before) = (middle_of(tab, in_seat(number)), scrolled(tab))
      Pointer.finger.down(tab, from)
      Pointer.finger.move(tab, Spot { x: from.x + F64(30 * right), y: from.y + F64(30 * down) })
      expect carried(tab) == if can_move { 1 } else { 0 }
      expect (scrolled(tab) == before) == can_move
      Pointer.finger.up(tab)
      wait(500ms)
    }
  }
}

// Bert has been unpicked, and nobody has pressed On to Tuesday.
fn open_after_monday() -> BrowserTab {
  tab = open_page()
  change_seats(tab, 1, 2)
  serve(tab)
  expect tab.is_visible("On to Tuesday") and today(tab) == "Monday."
  tab
}

test "pressing any seat after a pudding goes on to the next day" {
  (number, said, holding) = each((3, cora_is_held, 1), (1, bert_stays, 0))
  tab = open_after_monday()
  tab.click(in_seat(number))
  expect today(tab) == "Tuesday."
    and narration(tab) == said
    and held(tab) == holding
    and carried(tab) == 0
}

test "dragging a child after a pudding goes on to the next day, and moves them" {
  tab = open_after_monday()
  tab.drag("Cora, seat 3", "Dev, seat 4")
  expect today(tab) == "Tuesday." and seated(tab) == "Bert Ada Dev Cora Edie Fred"
}
