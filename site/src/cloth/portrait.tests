import test_tabs { BrowserTab, becomes_true, css, wait }
import ../art/layout { Point }
import ../art/stitches { Floss, Stitch }
import ../helpers/arrows { Arrow, arrow_in }
import ../helpers/playing { change_seats, follow_hints, open_at, open_on_tuesday, open_page, serve }
import ../helpers/reading {
  child_selector, draws, is_unpicked, motto, narration, scene_on, seat_selector, seated,
}
import ../helpers/saves { store_table }
import ../reader { read_pinafore }
import ../rules/samplers { Sampler }
import ../rules/seating { Place }

with test_tabs

fn thread_left(tab: BrowserTab) -> Int { (tab.attribute(css(".smiling .sheen"), "d") else "").size }

test "whoever gets the pudding smiles, is slowly unpicked, and adds a word to the motto" {
  tab = open_page()
  change_seats(tab, 1, 2)
  tab.click("Ring the bell")
  wait(2s)
  expect narration(tab) == "Bert gets the blancmange, and smiles."
  whole = thread_left(tab)
  wait(5s)
  expect 0 < thread_left(tab) < whole
  expect motto(tab) == "Motto: "
  wait(10s)
  expect thread_left(tab) == 0
  expect (tab.attribute(css(".holes"), "d") else "").size > 1000
  expect narration(tab) == "Bert has had pudding. The empty place still passes triangles right."
  expect motto(tab) == "Motto: Always"
}

test "an empty place can't be moved, and goes on trading" {
  tab = open_on_tuesday()
  change_seats(tab, 3, 1)
  expect narration(tab) == "Bert’s seat can never be moved again. It still passes triangles right."
  change_seats(tab, 1, 3)
  expect seated(tab) == "Bert Ada Cora Dev Edie Fred"

  // With Fred out of the way, the place still has Cora's cress in the second round.
  tab.press_in("Cora, seat 3", "enter")
  change_seats(tab, 5, 6)
  tab.click("Ring the bell")
  expect becomes_true(
    20s,
    () => narration(tab) == "Bert’s place offers the cress, but the seventh place declines.",
  )
}

test "the habit stays sewn when the child has gone" {
  tab = open_on_tuesday()

  // Bert's habit has an orange triangle, and his dress was the color of wine.
  expect tab.count(css(".seat.absent [stroke='#e2711d']")) > 0
  expect tab.count(css(".seat.absent [stroke='#87222f']")) == 0
}

test "each seat draws its own child, and an empty one keeps their emblem" {
  set_time_limit(120s)
  sampler = each(Sampler.all)
  tab = open_at(sampler)
  follow_hints(tab)
  serve(tab)
  expect tab.count(css(".holes")) == 1
  for chair in sampler.monday().chairs {
    child = chair.child
    button = child_selector(child.name)
    seat = seated(tab).split(' ').list().find(child.name) else panic("that child has no seat")
    sewn = if is_unpicked(tab, seat + 1) {
      emblem_on(child, seat)
    } else {
      portrait(:sampler(sampler), child, seat)
    }

    expect draws(tab, button, sewn)
    expect tab.texts(css("{button} .habit")) == [child.habit.words]
  }
}

// Reads one color of stitches back out of the path that draws them.
fn stitches_in(tab: BrowserTab, selector: Str, floss: Floss) -> List<Stitch> {
  path = css("{selector} [stroke='{floss.color}'][d$='l.6 .6']")
  if tab.count(path) == 0 { return [] }
  strokes = tab.attribute(path, "d") else panic("that path is empty")
  strokes.split('M').list()[1..].map(stroke => {
    [some(x), some(y)] = stroke.cut('m').0.split(' ').list().map(word => word.to_int())
      else panic("that isn't a stitch")
    Stitch { x, y, floss }
  })
}

// A pinafore hangs from two white straps, and an unpicked child keeps nothing but the emblem.
fn arrow_at(tab: BrowserTab, number: Int) -> Arrow? {
  kept = "{seat_selector(number)} svg > .stitches"
  dark = stitches_in(tab, kept, :black) + stitches_in(tab, kept, :purple)
  if is_unpicked(tab, number) { return arrow_in(dark) }
  [left, right, .., hem] = stitches_in(tab, kept, :white).sorted_by(it => (it.y, it.x))
    else panic("that child has no pinafore")
  arrow_in(dark.filter(it => left.x - 1 <= it.x <= right.x + 1 and left.y < it.y <= hem.y))
}

test "in the first puzzle, Bert's and Ada's arrows point where their sandwiches go" {
  (left, right) = (Arrow { right: -1, down: 0, heads: 1 }, Arrow { right: 1, down: 0, heads: 1 })
  tab = open_page()
  change_seats(tab, 1, 2)
  expect arrow_at(tab, 1) == left
  change_seats(tab, 2, 6)
  expect arrow_at(tab, 6) == right
  change_seats(tab, 6, 3)
  expect arrow_at(tab, 3) == left
}

// The middle of a child, or of the empty chair.
fn sitter_at(place: Place) -> Point {
  if place == seating.seventh_place { return Point { x: 98.0, y: 24.0 } }
  (x, y) = layout.seat_corner(place)
  Point { x: F64(x + 20), y: F64(y + 20) }
}

// Whether no other quarter turn would be nearer.
fn points_along(arrow: Arrow, from: Point, to: Point) -> Bool {
  (right, down) = (to.x - from.x, to.y - from.y)
  ahead = right * F64(arrow.right) + down * F64(arrow.down)
  aside = right * F64(arrow.down) - down * F64(arrow.right)
  ahead > aside.abs()
}

// Returns how many arrows there are.
fn check_arrows(tab: BrowserTab) -> Int {
  var arrows = 0
  for seat, sitter in scene_on(tab).sitters {
    some(:passes(_, steps) | :reaches(steps)) = read_pinafore(sitter.words) else continue
    other = (seat + steps).floor_mod(7)
    arrow = arrow_at(tab, seat + 1) else panic("that habit has no arrow")
    expect points_along(arrow, sitter_at(seat), sitter_at(other))
    expect points_along(arrow, layout.plate_at(seat), layout.plate_at(other))
    expect arrow.heads == steps.abs()
    arrows += 1
  }

  arrows
}

test "every child's arrow points to the place that they swap with, from every seat" {
  set_time_limit(120s)
  sampler = each(Sampler.all)
  tab = open_at(sampler)
  for shift in 0..6 {
    store_table(tab, sampler, [List.filled_by(6, seat => (seat + shift) % 6)])
    expect seated(tab).starts_with(sampler.monday().chairs[shift].child.name)
    expect check_arrows(tab) >= 2
  }
}

test "an arrow goes on pointing there while its child is unpicked, and afterward" {
  set_time_limit(120s)
  tab = open_at(each(Sampler.all))
  for _ in 0..6 {
    follow_hints(tab)
    for label in ["Ring the bell", "Skip ahead"] { tab.click(label) }
    expect check_arrows(tab) >= 2
    tab.click("Skip ahead")
    tab.click(css(".buttons .primary"))
  }

  expect tab.count(css(".holes")) == 6 and check_arrows(tab) >= 2
}
