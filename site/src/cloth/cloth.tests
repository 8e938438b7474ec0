// Lunches at every table, checked by a reader who has only the page to go by.
import test_tabs { BrowserTab, becomes_true, css }
import ../helpers/playing { follow_hints, open_at, open_picnic }
import ../helpers/reading { narration, plates, scene_on }
import ../reader { Scene, crusts, is_among, triangles }
import ../rules/samplers { Sampler }

with test_tabs

data Foreseen { line: Text, before: Scene, after: Scene }

fn eater_in(scene: Scene) -> Int? {
  place = try scene.plates.find(scene.pudding)
  if (try scene.sitters.get(place)).is_unpicked { none } else { place }
}

fn foresee(laid: Scene) -> List<Foreseen> {
  var scene = copy laid, turns = List<Foreseen>()
  while turns.size < 12 and eater_in(scene) is none {
    before = copy scene
    line = scene.take_turn(turns.size % 6)
    turns.push(Foreseen { line, before, after: scene })
  }

  turns
}

fn watch_lunch(tab: BrowserTab) {
  turns = foresee(scene_on(tab))
  tab.click("The stitched bell")
  for index, turn in turns {
    expect narration(tab) == turn.line and plates(tab) == turn.before.plates
    expect tab.texts(css(".seat-number.current")) == ["{index % 6 + 1}"]
    expect becomes_true(2s, () => narration(tab) != turn.line)
  }

  finish_lunch(tab, turns)
}

fn finish_lunch(tab: BrowserTab, turns: [Foreseen]) {
  last = turns[turns.size - 1].after
  expect plates(tab) == last.plates and tab.count(css("button.turn")) == turns.size
  if eater_in(last) is some(seat) {
    expect narration(tab) == "{last.sitters[seat].name} gets the {last.pudding}, and smiles."
    tab.click("Skip ahead")
  }

  for seat, now in scene_on(tab).sitters {
    was = last.sitters[seat]
    expect now.name == was.name and now.words == was.words and now.age == was.age
    expect now.is_unpicked == (was.is_unpicked or eater_in(last) == seat)
  }
}

// Skips to the end and looks back at each turn. Returns the names of those who swapped.
fn review_lunch(tab: BrowserTab) -> List<Text> {
  turns = foresee(scene_on(tab))
  tab.click("The stitched bell")
  tab.click("Skip ahead")
  finish_lunch(tab, turns)

  var swappers = List<Text>()
  for index, turn in turns {
    if turn.after != turn.before { swappers.push(turn.before.name_at(index % 6)) }
    tab.click("Turn {index + 1}")
    expect narration(tab) == turn.line and plates(tab) == turn.after.plates
    expect tab.count(css(".thread")) == 2 * swappers.size
  }

  swappers
}

fn goal_for(laid: Scene) -> Text {
  shape = match laid.pudding {
    label if is_among(label, crusts) => " (which has a crust)"
    label if is_among(label, triangles) => " (a triangle)"
    else => ""
  }

  "gives up its {laid.pudding}{shape} only when offered the {laid.price} sandwich."
}

test "a lunch that fails and one that doesn't play out turn by turn as the cloth says" {
  set_time_limit(120s)
  tab = open_at(each(Sampler.all))
  tab.set_frame_rate(4)
  watch_lunch(tab)
  expect tab.count(css(".holes")) == 0
  follow_hints(tab)
  watch_lunch(tab)
  expect tab.count(css(".holes")) == 1
}

test "every lunch of a week goes as the cloth says, and each habit is seen to swap" {
  set_time_limit(240s)
  tab = open_at(each(Sampler.all))
  var swappers = review_lunch(tab)
  for tomorrow in ["Tuesday", "Wednesday", "Thursday", "Friday", "Saturday", "Sunday"] {
    follow_hints(tab)
    expect tab.has_text(css(".goal"), goal_for(scene_on(tab)))
    swappers.append(review_lunch(tab))
    tab.click("On to {tomorrow}")
  }

  swappers.append(review_lunch(tab))
  expect swappers.any(name => name.ends_with("’s place"))
  for sitter in scene_on(tab).sitters {
    expect sitter.is_unpicked and swappers.any(name => name.starts_with(sitter.name))
  }
}

test "every lunch of a week at a picnic goes as the cloth says" {
  set_time_limit(240s)
  tab = open_picnic(148)
  _ = review_lunch(tab)
  for tomorrow in ["Tuesday", "Wednesday", "Thursday", "Friday", "Saturday", "Sunday"] {
    follow_hints(tab)
    expect tab.has_text(css(".goal"), goal_for(scene_on(tab)))
    _ = review_lunch(tab)
    tab.click("On to {tomorrow}")
  }

  expect scene_on(tab).sitters.all(sitter => sitter.is_unpicked)
}
