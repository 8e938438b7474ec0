// Where the cloths are kept between visits, which is the browser's storage.
import json { Json }
import page { Storage }
import storage
import ./picnic_drawer
import ./rules/diary { Diary }
import ./rules/picnics { Picnic }
import ./rules/samplers { Sampler }
import ./rules/unsaved { Unsaved, joined }
import ./rules/venue { Venue }
import ./rules/week { Week }

// Samplers are saved by name.
data Saved { last_opened: Text = "", diaries: Map<Text, Diary> = Map() }
Saved is Json

fn Saved.diary_at(self, sampler: Sampler) -> Diary { @diaries.get(sampler.name) else [] }

// This goes up whenever another tab saves, or a save that a crash took comes back.
pub live outside_changes = @changes_at_tables + picnic_drawer.outside_changes
var changes_at_tables = 0

const save_key = "pudding"

// Earlier versions of the page saved here. It stands in for `stored` until that's first saved.
live earlier = storage.slot(save_key, Saved {})

// Only the :unsent area outlasts a crash of the browser. The slot is just for writing, and sets
// aside text that can't be read. Once a save has failed, it stops hearing other tabs.
live slot = storage.slot(save_key, Saved {}, area: :unsent, shows_notice: false)

// The save as this tab last saw it.
var stored = read_save()
live saved = @stored else @earlier.value
live other_tabs = storage.watch(save_key, on.outside_change: catch_up())

// The tables where this tab has moves that aren't in the save.
var waiting = Map<Text, Unsaved>()

// Whether the player is being told that a save at the five tables has failed.
pub var is_warning = false

pub fn dismiss_warning() { @is_warning = false }

fn read_save() -> Saved? { json.try_decode<Saved>(try Storage.get(:unsent, save_key)) }

// Takes in whatever has been saved elsewhere, whether or not this tab heard of it.
fn catch_up() {
  latest = read_save()
  if latest == @stored { return }
  @stored = latest
  @changes_at_tables += 1
}

// This is 0 if one of the five tables was opened since. It's apart from `slot`, so that nothing at
// a picnic writes to the tables' weeks.
live last_picnic = storage.slot("pudding-last-picnic", 0, area: :unsent, shows_notice: false)

pub fn last_opened() -> Venue {
  if Picnic.of(@last_picnic.value) is some(picnic) { return :picnic(picnic) }
  :sampler(Sampler.from_name(@saved.last_opened) else :nursery)
}

pub fn week_at(at: Venue) -> Week {
  match at {
    :sampler(sampler) => diary.replayed(
      sampler.monday(),
      @waiting.get(sampler.name)?.latest else @saved.diary_at(sampler),
    )
    :picnic(picnic) => picnic_drawer.week_at(picnic)
  }
}

pub fn note_opened(at: Venue) {
  match at {
    :sampler(sampler) => @is_warning = not store(opened: sampler)
    :picnic(_) => picnic_drawer.catch_up()
  }

  note_picnic(at)
}

fn note_picnic(at: Venue) {
  @last_picnic.set(if at is :picnic(picnic) { picnic } else { 0 })
}

// There may be room by now for weeks that wouldn't go in before, wherever they were played.
pub fn keep(at: Venue, played: Week) {
  match at {
    :sampler(sampler) => {
      keep_sampler(sampler, played)
      picnic_drawer.try_again()
    }
    :picnic(picnic) => {
      picnic_drawer.keep(picnic, played)
      if not @waiting.is_empty() and store() { @is_warning = false }
    }
  }

  note_picnic(at)
}

// If another tab has served a lunch that this one hasn't seen, its week stays, and arrives here as
// an outside change.
fn keep_sampler(sampler: Sampler, played: Week) {
  if edit @waiting.get(sampler.name) is some(moves) {
    moves.latest = diary.written(played)
  } else {
    seen = @saved.diary_at(sampler)
    catch_up()
    replaces = @saved.diary_at(sampler)
    @waiting[sampler.name] = Unsaved {
      replaces,
      latest: diary.updated(replaces, seen, diary.written(played)),
    }
  }

  @is_warning = not store(opened: sampler)
}

// Returns false if the storage is full or refused, or if this would erase another tab's moves.
fn store(opened: Sampler? = none) -> Bool {
  catch_up()
  Saved { last_opened, diaries } = copy @saved
  @waiting.retain((name, moves) => diaries.get(name) != moves.latest)
  all = joined(diaries, @waiting) else return false
  latest = Saved { last_opened: opened?.name else last_opened, diaries: all }
  @slot.set(latest)
  if @slot.has_failed { return false }
  (@stored, @waiting) = (latest, Map())
  true
}
