// Where the cloths are kept between visits, which is the browser's storage.
import json { Json }
import storage
import ./picnic_drawer
import ./rules/diary { Diary }
import ./rules/picnics { Picnic }
import ./rules/samplers { Sampler }
import ./rules/venue { Venue }
import ./rules/week { Week }

// Samplers are saved by name.
data Saved { last_opened: Text = "", diaries: Map<Text, Diary> = Map() }
Saved is Json

fn Saved.diary_at(self, sampler: Sampler) -> Diary { @diaries.get(sampler.name) else [] }

// This goes up whenever another tab saves, or a save that a crash took comes back.
pub live outside_changes = @changes_at_tables + picnic_drawer.outside_changes
var changes_at_tables = 0

// Earlier versions of the page saved here. It stands in for `slot` until that's first saved.
live earlier = storage.slot("pudding", Saved {})

// Only the :unsent area outlasts a crash of the browser.
live slot =
  storage.slot("pudding", @earlier.value, area: :unsent, on.outside_change: @changes_at_tables += 1)

// This is 0 if one of the five tables was opened since. It's apart from `slot`, so that nothing at
// a picnic writes to the tables' weeks.
live last_picnic = storage.slot("pudding-last-picnic", 0, area: :unsent, shows_notice: false)

pub fn last_opened() -> Venue {
  if Picnic.of(@last_picnic.value) is some(picnic) { return :picnic(picnic) }
  :sampler(Sampler.from_name(@slot.value.last_opened) else :nursery)
}

pub fn week_at(at: Venue) -> Week {
  match at {
    :sampler(sampler) => diary.replayed(sampler.monday(), @slot.value.diary_at(sampler))
    :picnic(picnic) => picnic_drawer.week_at(picnic)
  }
}

pub fn note_opened(at: Venue) {
  match at {
    :sampler(sampler) => @slot.change(saved => saved.last_opened = sampler.name)
    :picnic(_) => picnic_drawer.catch_up()
  }

  note_picnic(at)
}

fn note_picnic(at: Venue) {
  @last_picnic.set(if at is :picnic(picnic) { picnic } else { 0 })
}

pub fn keep(at: Venue, played: Week) {
  match at {
    :sampler(sampler) => keep_sampler(sampler, played)
    :picnic(picnic) => picnic_drawer.keep(picnic, played)
  }

  note_picnic(at)
}

// If another tab has served a lunch that this one hasn't seen, its week stays, and arrives here as
// an outside change.
fn keep_sampler(sampler: Sampler, played: Week) {
  seen = @slot.value.diary_at(sampler)
  @slot.change(saved => {
    saved.last_opened = sampler.name
    saved.diaries[sampler.name] =
      diary.updated(saved.diary_at(sampler), seen, diary.written(played))
  })
}
