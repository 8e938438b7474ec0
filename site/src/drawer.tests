// What the two kinds of save do together. Each drawer has its own tests too.
import test_tabs { BrowserTab, css, role }
import ./helpers/playing { change_seats, choose, choose_picnic, open_page, touched }
import ./helpers/reading { is_warned, motto, seated, today }

with test_tabs

const picnics_warning = "Your changes couldn’t be saved on this device."
const tables_warning = "Your changes couldn't be saved on this device. Dismiss"

test "each kind of save has its own warning, which shows everywhere until there's room" {
  set_time_limit(120s)
  tab = open_page()
  tab.set_storage_full(true)
  change_seats(tab, 1, 2)
  expect tab.texts(role(:alert)) == [tables_warning]
  choose_picnic(tab, 7)
  change_seats(tab, 1, 2)
  expect tab.texts(role(:alert)) == [picnics_warning, tables_warning]
  tab.click("Dismiss")
  change_seats(tab, 3, 4)
  expect tab.texts(role(:alert)) == [picnics_warning]
  choose(tab, "Nursery")
  expect tab.texts(role(:alert)) == [picnics_warning, tables_warning]

  tab.set_storage_full(false)
  change_seats(tab, 5, 6)
  expect tab.count(role(:alert)) == 0
  tab.reload()
  expect seated(tab) == "Bert Ada Cora Dev Fred Edie"
  choose_picnic(tab, 7)
  expect seated(tab) == "Rafi Theo Davy Freda Edith Gita"
}

test "a save from before the picnics opens as it was left, with all of them untouched" {
  tab = open_page()
  orchard = `"orchard":[[2,1,0,5,4,3],[2,3,4,0,5,1],[2,3,4,0,5,1]]`
  tab.store(:unsent, "pudding", `{"last_opened":"orchard","diaries":{` + orchard + `}}`)
  tab.reload()
  expect today(tab) == "Wednesday." and motto(tab) == "Motto: Tidy children"
  expect tab.texts(css(".calendar i")) == ["Olive", "Ruth"]
  expect touched(tab) == [] and tab.address() == "/"
}

// Each of these is played by just one of two tabs, though either may look at it.
type Place = nursery | orchard | first_picnic | attic

fn Place.player(self) -> Int {
  if self == :attic { 1 } else { 0 }
}

fn go_to(tab: BrowserTab, place: Place) {
  match place {
    :nursery => choose(tab, "Nursery")
    :orchard => choose(tab, "Orchard")
    :attic => choose(tab, "Attic")
    :first_picnic => for control in ["button.picnics", "#picnic-1"] {
      tab.press_in(css(control), "enter")
    }
  }
}

type Visit = move(Place) | look(is_second_tab: Bool, place: Place)

test "tabs that move at different tables lose nothing to full storage, and warn of each move till then" {
  set_time_limit(120s)
  first: Visit = each(:move(:nursery), :move(:first_picnic), :look(false, :orchard))
  second: Visit = each(:move(:attic), :look(true, :nursery), :look(true, :first_picnic))
  (steps_while_full, next) = (each(2, 3), each(Place.nursery, :orchard, :first_picnic))
  tabs = [open_page(), open_page()]
  var seatings = Map<Place, Text>()
  visits: List<Visit> = [first, first, second, :move(next), :move(:attic)]
  for step, visit in visits {
    is_full = step < steps_while_full
    for tab in tabs { tab.set_storage_full(is_full) }

    match visit {
      :look(is_second_tab, place) => go_to(tabs[if is_second_tab { 1 } else { 0 }], place)
      :move(place) => {
        tab = tabs[place.player()]
        go_to(tab, place)
        if seatings.get(place) is some(before) { expect seated(tab) == before }
        if tab.count(css("[role=alert] button")) > 0 { tab.press_in("Dismiss", "enter") }
        change_seats(tab, 1, 2 + step % 5)
        seatings[place] = seated(tab)
        expect is_warned(tab) == is_full
      }
    }
  }

  tabs[0].reload()
  for place, seating in seatings {
    go_to(tabs[0], place)
    expect seated(tabs[0]) == seating
  }
}
