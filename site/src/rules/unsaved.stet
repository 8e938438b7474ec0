// A tab's moves that wouldn't go into the five tables' save, and how they join it later.
import ./diary { Diary }

// `replaces` is what the save had for the table before these moves.
pub data Unsaved { replaces: Diary, latest: Diary }

// Both maps go by a table's name. This is none if another tab has moved at one of the same tables.
pub fn joined(saved: Map<Text, Diary>, unsaved: Map<Text, Unsaved>) -> Map<Text, Diary>? {
  // Nothing that's done at another table gets in the way.
  claim (result is none)
    == any name, moves in unsaved { saved.has(name) and saved.get(name) != moves.replaces }

  claim if result is some(all) {
    every name, moves in unsaved { all.get(name) == moves.latest }
  }

  // No week is overwritten but the one that these moves were made from.
  claim if result is some(all) {
    every name, week in saved { all.get(name) == week or unsaved.get(name)?.replaces == week }
  }

  var all = copy saved
  for name, moves in unsaved {
    if saved.get(name) is some(week) and week != moves.replaces { return none }
    all[name] = moves.latest
  }

  all
}
