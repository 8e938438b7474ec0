// What a test can read off the page.
import test_tabs { BrowserTab, css, role }
import ../art/stitches { Floss, Stitch, rising_strokes }
import ../reader { Scene, Sitter }
import ../rules/picnics { Picnic }

// The seats have the page's numbers, from 1.
pub fn seat_selector(number: Int) -> Text { ".seat button[aria-label*='seat {number}']" }
pub fn child_selector(name: Str) -> Text { ".seat button[aria-label^='{name},']" }

// The button of whoever sits there, as a step's target.
pub fn in_seat(number: Int) -> Text { css(seat_selector(number)) }

pub fn is_unpicked(tab: BrowserTab, number: Int) -> Bool {
  tab.count(css("{seat_selector(number)} .holes")) == 1
}

// How many children have been picked up, by a press, a key or a drag.
pub fn held(tab: BrowserTab) -> Int { tab.count(css(".seat [aria-pressed=true]")) }

// How many are following a finger or the mouse.
pub fn carried(tab: BrowserTab) -> Int { tab.count(css(".carried")) }

pub fn is_hand_empty(tab: BrowserTab) -> Bool { held(tab) == 0 and carried(tab) == 0 }

// The children on the cloth, clockwise from the first seat.
pub fn seated(tab: BrowserTab) -> Text {
  var names = List<Text>()
  for number in 1..=6 {
    label = tab.attribute(in_seat(number), "aria-label") else ""
    names.push(label.cut(',').0)
  }

  names.join(" ")
}

// The food on the cloth, clockwise from the first seat.
pub fn plates(tab: BrowserTab) -> List<Text> {
  List.filled_by(7, place => tab.texts(css(".dish[data-place='{place + 1}']")).join("+"))
}

// All that a player can read off the cloth, before the bell.
pub fn scene_on(tab: BrowserTab) -> Scene {
  laid = plates(tab)
  var sitters = List<Sitter>()
  for seat, name in seated(tab).split(' ').list() {
    child = seat_selector(seat + 1)
    age = tab.texts(css("{child} .age"))[0].replace("aged ", "")
    sitters.push(Sitter {
      name,
      age: age.to_int() else panic("that isn't an age"),
      words: tab.texts(css("{child} .habit"))[0],
      is_unpicked: is_unpicked(tab, seat + 1),
      brought: laid[seat],
    })
  }

  sign = tab.texts(css(".price b"))
  Scene { sitters, plates: laid, pudding: sign[0], price: sign[1] }
}

// Whether the element has a piece of stitching that's just `sewn`, in its colors.
pub fn draws(tab: BrowserTab, selector: Str, sewn: [Stitch]) -> Bool {
  tab.count(css("{selector} .sheen[d='{rising_strokes(sewn)}']")) == 1 and Floss.all.all(floss => {
    strokes = rising_strokes(sewn.filter(stitch => stitch.floss == floss))
    strokes == "" or tab.count(css("{selector} [stroke='{floss.color}'][d='{strokes}']")) == 1
  })
}

pub fn motto(tab: BrowserTab) -> Text? { tab.attribute(css(".motto"), "aria-label") }

pub fn narration(tab: BrowserTab) -> Text { tab.texts(css(".narration")).join("") }

pub fn today(tab: BrowserTab) -> Text { tab.texts(css(".goal b")).join("") }

// What each of the five tables' tabs says, such as "5 left".
pub fn left_at_tables(tab: BrowserTab) -> List<Text> { tab.texts(css("[role=tab] small")) }

pub fn lunches_served(tab: BrowserTab) -> Int { tab.count(css(".calendar button")) }

pub fn is_at(tab: BrowserTab, picnic: Picnic) -> Bool {
  names: List<Text> = seated(tab).split(' ').list().map(name => "{name}")
  tab.address() == "/?picnic={picnic}"
    and names.sorted() == picnics.hamper_for(picnic).children.map(child => child.name).sorted()
}

// The tooltips that show as Tab goes from the top of the page to its last control.
pub fn tips_by_keyboard(tab: BrowserTab) -> List<Text> {
  var tips = List<Text>()
  tab.focus(css(".seat:first-child button"))
  while not tab.is_focused("Sound") {
    tab.press("tab")
    test_tabs.wait(500ms)
    tips.append(tab.texts(test_tabs.role(:tooltip)))
  }

  tips
}

// Whether either kind of save says that it has failed.
pub fn is_warned(tab: BrowserTab) -> Bool {
  tab.texts(role(:alert)).any(text => text.contains("be saved on this device"))
}
