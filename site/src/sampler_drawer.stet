// Where the five tables' weeks are kept, all in one save. drawer.stet compares it with a picnic's.
import json { Json }
import page { Storage }
import storage
import ./rules/diary { Diary }
import ./rules/samplers { Sampler }
import ./rules/unsaved { Unsaved, joined }
import ./rules/week { Week }

const save_key = "pudding"

// Samplers are saved by name.
data SavedTables { last_opened: Text = "", diaries: Map<Text, Diary> = Map() }
SavedTables is Json

fn SavedTables.diary_at(self, sampler: Sampler) -> Diary { @diaries.get(sampler.name) else [] }

live save = shared_save()

// The weeks that wouldn't go into the save, by their tables' names.
var unsaved = Map<Text, Unsaved>()

pub live outside_changes = @save.outside_changes
pub live last_opened = Sampler.from_name(@save.seen.last_opened) else :nursery

var has_failed = false
var is_dismissed = false
pub live is_warning = @has_failed and not @is_dismissed

pub fn dismiss_warning() { @is_dismissed = true }

pub fn week_at(sampler: Sampler) -> Week {
  entries = @unsaved.get(sampler.name)?.latest else @save.seen.diary_at(sampler)
  diary.replayed(sampler.monday(), entries)
}

// If this can't be saved, a warning that was dismissed comes back.
pub fn note_opened(sampler: Sampler) {
  @is_dismissed = false
  @has_failed = not store_unsaved(opened: sampler)
}

pub fn keep(sampler: Sampler, played: Week) {
  if edit @unsaved.get(sampler.name) is some(moves) {
    moves.latest = diary.written(played)
  } else {
    seen = @save.seen.diary_at(sampler)
    @save.catch_up()
    replaces = @save.seen.diary_at(sampler)
    latest = diary.updated(replaces, seen, diary.written(played))
    @unsaved[sampler.name] = Unsaved { replaces, latest }
  }

  note_opened(sampler)
}

pub fn try_again() {
  if not @unsaved.is_empty() { @has_failed = not store_unsaved() }
}

// Returns false if the storage is full or refused, or if this would erase another tab's moves.
fn store_unsaved(opened: Sampler? = none) -> Bool {
  @save.catch_up()
  seen = copy @save.seen
  @unsaved.retain((name, moves) => seen.diaries.get(name) != moves.latest)
  diaries = joined(seen.diaries, @unsaved) else return false
  latest = SavedTables { last_opened: opened?.name else seen.last_opened, diaries }
  if not @save.store(latest) { return false }
  @unsaved = Map()
  true
}

// The save in the browser's storage, which any tab may write.
helper shared_save() {
  // Only the :unsent area outlasts a crash of the browser. The slot sets aside text that can't be
  // read. It isn't used for reading, since it stops hearing other tabs once a save has failed.
  live writer = storage.slot(save_key, SavedTables {}, area: :unsent, shows_notice: false)
  live other_tabs = storage.watch(save_key, on.outside_change: catch_up())
  var current = read_save()

  // Earlier versions of the page saved in the :local area.
  live outdated = storage.slot(save_key, SavedTables {})

  // The save as this tab last saw it.
  pub live seen = @current else @outdated.value
  pub var outside_changes = 0

  // Takes in whatever has been saved elsewhere, whether or not this tab heard of it.
  pub fn catch_up() {
    latest = read_save()
    if latest == @current { return }
    @current = latest
    @outside_changes += 1
  }

  // Returns false if the storage is full or refused.
  pub fn store(latest: SavedTables) -> Bool {
    @writer.set(latest)
    if not @writer.has_failed { @current = latest }
    not @writer.has_failed
  }
}

fn read_save() -> SavedTables? {
  json.try_decode<SavedTables>(try Storage.get(:unsent, save_key))
}
