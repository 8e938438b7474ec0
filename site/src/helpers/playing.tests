// Opening the page, and making a player's moves.
import test_tabs { BrowserTab, css }
import ../rules/picnics { Picnic }
import ../rules/samplers { Sampler }
import ./reading { child_selector, in_seat, narration }
import ./saves { store_nursery, store_table }

// The page is muted, since the simulated browser has no sound.
pub fn open_page(address: Str = "/", browser: Str = "tab") -> BrowserTab {
  tab = test_tabs.open_tab(address, browser: browser)
  tab.set_frame_rate(10)
  if tab.is_checked("Sound") { tab.click("Sound") }
  tab
}

pub fn open_on_phone(width: Int, height: Int) -> BrowserTab {
  tab = test_tabs.open_blank_tab()
  tab.add_touch_screen()
  tab.resize(width, height)
  tab.visit("/")
  tab.set_frame_rate(4)
  tab
}

pub fn open_at(sampler: Sampler) -> BrowserTab {
  tab = open_page()
  choose(tab, sampler.title)
  tab
}

pub fn open_picnic(picnic: Picnic) -> BrowserTab { open_page(address: "/?picnic={picnic}") }

// Bert is unpicked from the first seat.
pub fn open_on_tuesday() -> BrowserTab {
  tab = open_page()
  change_seats(tab, 1, 2)
  serve(tab)
  tab.click("On to Tuesday")
  tab
}

// The same Tuesday from a save, with few frames, for tests that open it many times.
pub fn open_on_saved_tuesday(browser: Str = "tab") -> BrowserTab {
  tab = open_page(browser: browser)
  tab.set_frame_rate(2)
  store_nursery(tab, 1)
  tab
}

pub fn choose(tab: BrowserTab, title: Str) { tab.click(css("[role=tab] span", text: title)) }

pub fn open_basket(tab: BrowserTab) { tab.click(css("button.picnics")) }

pub fn choose_picnic(tab: BrowserTab, picnic: Picnic) {
  open_basket(tab)
  tab.click(css("#picnic-{picnic}"))
}

// Opens the basket, and reads what it says of each picnic that isn't untouched.
pub fn touched(tab: BrowserTab) -> List<Text> {
  open_basket(tab)
  labels = tab.texts(css(".basket .all button"))
  tab.click("Close")
  expect labels.size == 200
  for at, label in labels { expect label.starts_with("{at + 1} ") }

  labels.filter(label => not label.ends_with(" untouched"))
}

// The seats have the page's numbers. Keys work in the simulated browser, which is the quicker one.
pub fn change_seats(tab: BrowserTab, a: Int, b: Int) {
  for number in [a, b] { tab.press_in(in_seat(number), "enter") }
}

// Rings the bell and skips to the end, at a lunch where someone gets the pudding.
pub fn serve(tab: BrowserTab) {
  for label in ["Ring the bell", "Skip ahead", "Skip ahead"] { tab.click(label) }
}

pub fn follow_hints(tab: BrowserTab) {
  for _ in 0..6 {
    tab.click("Hint")
    said = narration(tab)
    ["Perhaps", name, .., number] = said.split(' ').list() else return
    tab.press_in(css(child_selector(name)), "enter")
    tab.press_in(in_seat(number[..1].to_int() else panic("that isn't a seat")), "enter")
  }
}

// Follows the hints to today's pudding, and goes on to the next day.
pub fn win(tab: BrowserTab) {
  follow_hints(tab)
  serve(tab)
  tab.click(css(".buttons .primary"))
}

// All but the last are done with keys, so the pointer may be down.
pub type Interruption =
  | nothing
  | bell
  | whole_lunch
  | take_back
  | hint
  | own_seats
  | other_table
  | other_tab

pub fn interrupt(tab: BrowserTab, interruption: Interruption) {
  match interruption {
    :nothing => {}
    :bell => tab.press_in("Ring the bell", "enter")
    :whole_lunch => for label in ["Ring the bell", "Skip ahead", "Skip ahead"] {
      tab.press_in(label, "enter")
    }
    :take_back => tab.press_in("Take back", "enter")
    :hint => tab.press_in("Hint", "enter")
    :own_seats => tab.press_in("Own seats", "enter")
    :other_table => tab.press_in(css("[role=tab][aria-selected=true]"), "right")
    :other_tab => store_table(tab, :nursery, [[5, 4, 3, 2, 1, 0]])
  }
}
