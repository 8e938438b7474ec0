import test_tabs { BrowserTab, css }
import ./helpers/playing { change_seats, choose, open_on_tuesday, open_page, open_picnic, win }
import ./helpers/reading { is_at, narration, scene_on, seated, today }

with test_tabs

fn fares(tab: BrowserTab) -> List<Text?> {
  List.filled_by(6, day => tab.attribute(css(".calendar li:nth-child({day + 1}) .day"), "data-tip"))
}

test "a link opens the same picnic in any browser on any day, and each has its own week" {
  set_time_limit(120s)
  mine = open_page(address: "/?picnic=137", browser: "mine")
  test_tabs.wait(50h)
  yours = open_page(address: "/?picnic=137", browser: "yours")
  expect is_at(mine, 137) and scene_on(yours) == scene_on(mine) and fares(yours) == fares(mine)
  expect fares(mine)
    == picnics.hamper_for(137).menus.map(it => some("{it.pudding.label}, for {it.price.label}"))
  win(mine)
  for tab in [mine, yours] { tab.reload() }

  expect today(mine) == "Tuesday." and today(yours) == "Monday."
}

test "a link opens its picnic whatever was open last, and the plain address then opens it too" {
  tab = open_on_tuesday()
  tab.visit("/?picnic=42")
  expect is_at(tab, 42) and today(tab) == "Monday." and narration(tab).starts_with("Drag a child")
  tab.visit("/")
  expect is_at(tab, 42)
  choose(tab, "Nursery")
  expect tab.address() == "/"
  tab.reload()
  expect tab.address() == "/" and seated(tab) == "Bert Ada Cora Dev Edie Fred"
}

test "the plain address opens wherever the last move was made" {
  (indoors, outdoors) = (open_page(), open_picnic(9))
  change_seats(indoors, 1, 2)
  expect seated(open_page()) == "Bert Ada Cora Dev Edie Fred"
  change_seats(outdoors, 1, 2)
  expect is_at(open_page(), 9) and indoors.address() == "/"
}

test "the address ends in the picnic's number, whatever else the link had" {
  expect is_at(
    open_page(address: each("/?picnic=42&from=ada", "/?a=b&picnic=42", "/?picnic=42#top")),
    42,
  )
}

test "an address that names no picnic opens the page as usual, and says so" {
  set_time_limit(120s)
  tab = open_on_tuesday()
  for wrong in ["0", "201", "4.5", "jam", "", "042", "%2B7", "+7", "%FF"] {
    tab.visit("/?picnic={wrong}")
    expect today(tab) == "Tuesday." and tab.is_visible("Bert, seat 1, unpicked")
    expect narration(tab) == "There is no such picnic." and tab.address() == "/"
  }

  change_seats(tab, 2, 3)
  expect narration(tab).starts_with("New sandwiches today.")
}

test "if a picnic was open last, an address that names none opens that one" {
  tab = open_picnic(7)
  tab.visit("/?picnic=201")
  expect is_at(tab, 7) and narration(tab) == "There is no such picnic."
}
