import json
import test_tabs { BrowserTab, css }
import ./art/stitches { Floss, Stitch, rising_strokes }
import ./reader { Scene, Sitter }
import ./rules/picnics { Picnic }
import ./rules/samplers { Sampler }

// The children on the cloth, clockwise from the first seat.
pub fn seated(tab: BrowserTab) -> Text {
  var names = List<Text>()
  for number in 1..=6 {
    label = tab.attribute(css(".seat button[aria-label*='seat {number}']"), "aria-label") else ""
    names.push(label.cut(',').0)
  }

  names.join(" ")
}

// The food on the cloth, clockwise from the first seat.
pub fn plates(tab: BrowserTab) -> List<Text> {
  List.filled_by(7, place => tab.texts(css(".dish[data-place='{place + 1}']")).join("+"))
}

// All that a player can read off the cloth, before the bell.
pub fn scene_on(tab: BrowserTab) -> Scene {
  laid = plates(tab)
  var sitters = List<Sitter>()
  for seat, name in seated(tab).split(' ').list() {
    child = ".seat button[aria-label*='seat {seat + 1}']"
    age = tab.texts(css("{child} .age"))[0].replace("aged ", "")
    sitters.push(Sitter {
      name,
      age: age.to_int() else panic("that isn't an age"),
      words: tab.texts(css("{child} .habit"))[0],
      is_unpicked: tab.count(css("{child} .holes")) == 1,
      brought: laid[seat],
    })
  }

  sign = tab.texts(css(".price b"))
  Scene { sitters, plates: laid, pudding: sign[0], price: sign[1] }
}

// Whether the element has a piece of stitching that's just `sewn`, in its colors.
pub fn draws(tab: BrowserTab, selector: Str, sewn: [Stitch]) -> Bool {
  tab.count(css("{selector} .sheen[d='{rising_strokes(sewn)}']")) == 1 and Floss.all.all(floss => {
    strokes = rising_strokes(sewn.filter(stitch => stitch.floss == floss))
    strokes == "" or tab.count(css("{selector} [stroke='{floss.color}'][d='{strokes}']")) == 1
  })
}

// A step to the right and a step down, for each way that stitches can run. They go clockwise.
pub const compass: [(Int, Int); 8] = [
  (1, 0), (1, 1), (0, 1), (-1, 1), (-1, 0), (-1, -1), (0, -1), (1, -1),
]

pub data Arrow { right: Int, down: Int, heads: Int }

// An arrow is black or purple, and has as much on one side as on the other. Its foremost stitch is
// a head, which has nothing just ahead of it, and a barb behind it on each side.
pub fn arrow_in(sewn: [Stitch]) -> Arrow? {
  spots = sewn.filter(stitch => stitch.floss is :black | :purple).map(it => (it.x, it.y))
  var found = List<Arrow>()
  for way, (right, down) in compass {
    barbs = [compass[(way + 3) % 8], compass[(way + 5) % 8]]
    heads = spots.filter(((x, y)) => {
      not spots.has((x + right, y + down)) and barbs.all(it => spots.has((x + it.0, y + it.1)))
    })

    tip = try spots.max_by(((x, y)) => x * right + y * down)
    in_line = heads.count(((x, y)) => (x - tip.0) * down == (y - tip.1) * right)
    is_balanced = spots.sum(((x, y)) => (x - tip.0) * down - (y - tip.1) * right) == 0
    if heads.has(tip) and is_balanced { found.push(Arrow { right, down, heads: in_line }) }
  }

  if found.size > 1 { panic("that arrow points two ways") }
  found.first()
}

pub fn narration(tab: BrowserTab) -> Text { tab.texts(css(".narration")).join("") }

// The seats have the page's numbers. Keys work in the simulated browser, which is the quicker one.
pub fn change_seats(tab: BrowserTab, a: Int, b: Int) {
  for number in [a, b] {
    tab.press_in(css(".seat button[aria-label*='seat {number}']"), "enter")
  }
}

// The page is muted, since the simulated browser has no sound.
pub fn open_page(address: Str = "/", browser: Str = "tab") -> BrowserTab {
  tab = test_tabs.open_tab(address, browser: browser)
  tab.set_frame_rate(10)
  if tab.is_checked("Sound") { tab.click("Sound") }
  tab
}

pub fn open_on_phone(width: Int, height: Int) -> BrowserTab {
  tab = test_tabs.open_blank_tab()
  tab.add_touch_screen()
  tab.resize(width, height)
  tab.visit("/")
  tab.set_frame_rate(4)
  tab
}

pub fn choose(tab: BrowserTab, title: Str) { tab.click(css("[role=tab] span", text: title)) }

pub fn open_basket(tab: BrowserTab) { tab.click(css("button.picnics")) }

pub fn choose_picnic(tab: BrowserTab, picnic: Picnic) {
  open_basket(tab)
  tab.click(css("#picnic-{picnic}"))
}

pub fn open_at(sampler: Sampler) -> BrowserTab {
  tab = open_page()
  choose(tab, sampler.title)
  tab
}

// Rings the bell and skips to the end, at a lunch where someone gets the pudding.
pub fn serve(tab: BrowserTab) {
  for label in ["Ring the bell", "Skip ahead", "Skip ahead"] { tab.click(label) }
}

// Bert is unpicked from the first seat.
pub fn open_on_tuesday() -> BrowserTab {
  tab = open_page()
  change_seats(tab, 1, 2)
  serve(tab)
  tab.click("On to Tuesday")
  tab
}

pub fn motto(tab: BrowserTab) -> Text? { tab.attribute(css(".motto"), "aria-label") }

pub fn follow_hints(tab: BrowserTab) {
  for _ in 0..6 {
    tab.click("Hint")
    said = narration(tab)
    ["Perhaps", name, .., number] = said.split(' ').list() else return
    tab.press_in(css(".seat button[aria-label^='{name},']"), "enter")
    tab.press_in(css(".seat button[aria-label*='seat {number[..1]}']"), "enter")
  }
}

// Follows the hints to today's pudding, and goes on to the next day.
pub fn win(tab: BrowserTab) {
  follow_hints(tab)
  serve(tab)
  tab.click(css(".buttons .primary"))
}

pub fn today(tab: BrowserTab) -> Text { tab.texts(css(".goal b")).join("") }

pub fn open_picnic(picnic: Picnic) -> BrowserTab { open_page(address: "/?picnic={picnic}") }

pub fn is_at(tab: BrowserTab, picnic: Picnic) -> Bool {
  names: List<Text> = seated(tab).split(' ').list().map(name => "{name}")
  tab.address() == "/?picnic={picnic}"
    and names.sorted() == picnics.hamper_for(picnic).children.map(child => child.name).sorted()
}

// These are real saves, as the browser holds them. rules/samplers.tests has every other lunch.
pub fn five_emptied_tables() -> Text {
  diaries = [
    `"nursery":[[1,0,2,3,4,5],[1,0,2,4,3,5],[1,0,2,5,3,4],[1,0,2,4,3,5],[1,5,2,4,3,0],[1,5,2,4,3,0],[1,5,2,4,3,0]]`,
    `"schoolroom":[[0,1,2,4,3,5],[0,1,2,3,4,5],[0,2,1,4,3,5],[0,1,2,4,3,5],[0,4,2,1,3,5],[0,4,2,1,3,5],[0,4,2,1,3,5]]`,
    `"orchard":[[2,1,0,5,4,3],[2,4,0,3,5,1],[2,3,1,0,5,4],[2,4,3,0,5,1],[2,3,4,0,5,1],[2,3,4,0,5,1],[2,3,4,0,5,1]]`,
    `"vicarage":[[4,1,2,5,0,3],[4,1,3,2,0,5],[4,2,3,1,0,5],[4,2,0,1,3,5],[4,2,3,1,0,5],[4,2,3,1,0,5],[4,2,3,1,0,5]]`,
    `"attic":[[3,2,1,0,4,5],[3,2,5,0,4,1],[3,1,2,0,4,5],[3,2,1,0,4,5],[3,0,1,2,4,5],[3,0,1,2,4,5],[3,0,1,2,4,5]]`,
  ]
  `{"last_opened":"attic","diaries":{` + diaries.join(",") + `}}`
}

// Saves the Nursery as another tab would, with Monday to Thursday won.
pub fn store_friday(tab: BrowserTab) {
  diary = "[[1,0,2,3,4,5],[1,0,2,4,3,5],[1,0,2,5,3,4],[1,0,2,4,3,5],[1,5,2,4,3,0]]"
  tab.store(:unsent, "pudding", `{"diaries":{"nursery":` + diary + `}}`)
}

pub fn lunches_served(tab: BrowserTab) -> Int { tab.count(css(".calendar button")) }

// A picnic's save, as the browser holds it, after this many puddings.
pub fn save_after(picnic: Picnic, puddings: Int) -> Text {
  entries = picnics.emptied_diary(picnic)[..puddings + 1]
  `{"diary":` + json.encode(entries) + "}"
}

// Saves a picnic as another tab would.
pub fn store_picnic(tab: BrowserTab, picnic: Picnic, puddings: Int, is_heard: Bool = true) {
  tab.store(:unsent, "pudding-picnic/{picnic}", save_after(picnic, puddings), is_heard: is_heard)
}

// The tooltips that show as Tab goes from the top of the page to its last control.
pub fn tips_by_keyboard(tab: BrowserTab) -> List<Text> {
  var tips = List<Text>()
  tab.focus(css(".seat:first-child button"))
  while not tab.is_focused("Sound") {
    tab.press("tab")
    test_tabs.wait(500ms)
    tips.append(tab.texts(test_tabs.role(:tooltip)))
  }

  tips
}

// A place in the window, in pixels.
pub data Spot { x: F64, y: F64 }

pub fn middle_of(tab: BrowserTab, target: Str) -> Spot {
  box = tab.bounding_box(target)
  Spot { x: box.x + box.width / 2.0, y: box.y + box.height / 2.0 }
}

// These go by the window, and so land on whatever the page has put there.
pub type Pointer = finger | mouse

// The steps measure from an element's corner.
fn measured(tab: BrowserTab, spot: Spot) -> (Text, F64, F64) {
  on_top = css(if tab.is_visible(css("dialog")) { "dialog" } else { "html" })
  corner = tab.bounding_box(on_top)
  (on_top, spot.x - corner.x, spot.y - corner.y)
}

pub fn Pointer.down(self, tab: BrowserTab, spot: Spot) {
  (on_top, x, y) = measured(tab, spot)
  match self {
    :finger => tab.finger_down(on_top, x, y)
    :mouse => {
      tab.point_at(on_top, x, y)
      tab.pointer_down()
    }
  }
}

pub fn Pointer.move(self, tab: BrowserTab, spot: Spot) {
  (on_top, x, y) = measured(tab, spot)
  match self {
    :finger => tab.finger_move(on_top, x, y)
    :mouse => tab.point_at(on_top, x, y)
  }
}

pub fn Pointer.up(self, tab: BrowserTab) {
  match self {
    :finger => tab.finger_up()
    :mouse => tab.pointer_up()
  }
}

pub fn Pointer.press(self, tab: BrowserTab, spot: Spot, lasting: Duration = 0s) {
  @down(tab, spot)
  test_tabs.wait(lasting)
  @up(tab)
}
