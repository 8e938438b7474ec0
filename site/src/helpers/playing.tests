// Opening the page, and making a player's moves.
import test_tabs { BrowserTab, css }
import ../rules/picnics { Picnic }
import ../rules/samplers { Sampler }
import ./reading { child_selector, in_seat, narration }

// The page is muted, since the simulated browser has no sound.
pub fn open_page(address: Str = "/", browser: Str = "tab") -> BrowserTab {
  tab = test_tabs.open_tab(address, browser: browser)
  tab.set_frame_rate(10)
  if tab.is_checked("Sound") { tab.click("Sound") }
  tab
}

pub fn open_on_phone(width: Int, height: Int) -> BrowserTab {
  tab = test_tabs.open_blank_tab()
  tab.add_touch_screen()
  tab.resize(width, height)
  tab.visit("/")
  tab.set_frame_rate(4)
  tab
}

pub fn open_at(sampler: Sampler) -> BrowserTab {
  tab = open_page()
  choose(tab, sampler.title)
  tab
}

pub fn open_picnic(picnic: Picnic) -> BrowserTab { open_page(address: "/?picnic={picnic}") }

// Bert is unpicked from the first seat.
pub fn open_on_tuesday() -> BrowserTab {
  tab = open_page()
  change_seats(tab, 1, 2)
  serve(tab)
  tab.click("On to Tuesday")
  tab
}

pub fn choose(tab: BrowserTab, title: Str) { tab.click(css("[role=tab] span", text: title)) }

pub fn open_basket(tab: BrowserTab) { tab.click(css("button.picnics")) }

pub fn choose_picnic(tab: BrowserTab, picnic: Picnic) {
  open_basket(tab)
  tab.click(css("#picnic-{picnic}"))
}

// The seats have the page's numbers. Keys work in the simulated browser, which is the quicker one.
pub fn change_seats(tab: BrowserTab, a: Int, b: Int) {
  for number in [a, b] { tab.press_in(in_seat(number), "enter") }
}

// Rings the bell and skips to the end, at a lunch where someone gets the pudding.
pub fn serve(tab: BrowserTab) {
  for label in ["Ring the bell", "Skip ahead", "Skip ahead"] { tab.click(label) }
}

pub fn follow_hints(tab: BrowserTab) {
  for _ in 0..6 {
    tab.click("Hint")
    said = narration(tab)
    ["Perhaps", name, .., number] = said.split(' ').list() else return
    tab.press_in(css(child_selector(name)), "enter")
    tab.press_in(in_seat(number[..1].to_int() else panic("that isn't a seat")), "enter")
  }
}

// Follows the hints to today's pudding, and goes on to the next day.
pub fn win(tab: BrowserTab) {
  follow_hints(tab)
  serve(tab)
  tab.click(css(".buttons .primary"))
}
