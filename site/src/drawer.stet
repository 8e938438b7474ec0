// Where the cloths are kept between visits, which is the browser's storage.
import json { Json }
import storage
import ./rules/diary { Diary }
import ./rules/samplers { Sampler }
import ./rules/week { Week }

// Samplers are saved by name.
data Saved { last_opened: Text = "", diaries: Map<Text, Diary> = Map() }
Saved is Json

fn Saved.diary_at(self, sampler: Sampler) -> Diary { @diaries.get(sampler.name) else [] }

// This goes up whenever another tab saves, or a save that a crash took comes back.
pub var outside_changes = 0

// Earlier versions of the page saved here. It stands in for `slot` until that's first saved.
live earlier = storage.slot("pudding", Saved {})

// Only the :unsent area outlasts a crash of the browser.
live slot =
  storage.slot("pudding", @earlier.value, area: :unsent, on.outside_change: @outside_changes += 1)

pub fn last_opened() -> Sampler { Sampler.from_name(@slot.value.last_opened) else :nursery }

pub fn week_at(sampler: Sampler) -> Week {
  diary.replayed(sampler.monday(), @slot.value.diary_at(sampler))
}

pub fn note_opened(sampler: Sampler) { @slot.change(saved => saved.last_opened = sampler.name) }

// If another tab has served a lunch that this one hasn't seen, its week stays, and arrives here as
// an outside change.
pub fn keep(sampler: Sampler, played: Week) {
  seen = @slot.value.diary_at(sampler)
  @slot.change(saved => {
    saved.last_opened = sampler.name
    saved.diaries[sampler.name] =
      diary.updated(saved.diary_at(sampler), seen, diary.written(played))
  })
}
