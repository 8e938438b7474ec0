// Where the picnics' weeks are kept. The browser's storage has no lock, so each has its own key,
// and a save at one can't undo another tab's save at another. drawer.stet compares these saves with
// the five tables'.
import json { Json }
import page { Storage }
import storage
import ./rules/diary { Diary }
import ./rules/picnics { Picnic }
import ./rules/progress { Progress, progress_at }
import ./rules/week { Week }

const prefix = "pudding-picnic/"

fn key_of(picnic: Picnic) -> Text { "{prefix}{picnic}" }

// So whatever `store` writes for one picnic, it isn't another's week, or the five tables'.
pub proof fn keys_are_apart(one: Picnic, other: Picnic) {
  claim one == other or key_of(one) != key_of(other)
  claim "{key_of(one)}.unread" != key_of(other)
  claim key_of(one) != "pudding" and "{key_of(one)}.unread" != "pudding"
}

data SavedPicnic { diary: Diary }
SavedPicnic is Json { is_saved = true }

fn diary_in(text: Text?) -> Diary? { (try json.try_decode<SavedPicnic>(try text)).diary }

// `seen` is the save as this tab last saw it, and `unsaved` is a later week that wouldn't go in.
// `reached` is kept so that a move needn't play all 200 weeks again.
data Kept { seen: Text?, unsaved: Diary?, reached: Progress }

fn Kept.new(picnic: Picnic, seen: Text?, unsaved: Diary? = none) -> Kept {
  Kept { seen, unsaved, reached: progress_at(picnic, unsaved else diary_in(seen) else []) }
}

fn Kept.diary(self) -> Diary { @unsaved else diary_in(@seen) else [] }

// Picnic 1 is first.
var kept = picnics.all().map(picnic => Kept(picnic, read_save(picnic)))
live other_tabs = storage.watch(prefix, on.outside_change: catch_up())

pub var outside_changes = 0
pub live progress = @kept.map(it => it.reached)
pub live is_warning = @kept.any(it => it.unsaved is not none)

pub fn week_at(picnic: Picnic) -> Week {
  diary.replayed(picnics.hamper_for(picnic).monday(), @kept[picnic - 1].diary())
}

pub fn note_opened() { catch_up() }

pub fn keep(picnic: Picnic, played: Week) {
  seen = diary_in(@kept[picnic - 1].seen) else []
  catch_up()
  replaces = copy @kept[picnic - 1].seen
  latest = diary.updated(diary_in(replaces) else [], seen, diary.written(played))
  @kept[picnic - 1] = Kept(picnic, replaces, unsaved: latest)
  store_unsaved()
}

pub fn try_again() {
  if not @is_warning { return }
  catch_up()
  store_unsaved()
}

fn store_unsaved() {
  for picnic in picnics.all() {
    entries = @kept[picnic - 1].unsaved else continue
    text = json.encode(SavedPicnic { diary: entries })
    if store(picnic, text) { @kept[picnic - 1] = Kept(picnic, text) }
  }
}

// Takes in whatever has been saved elsewhere, whether or not this tab heard of it. That drops an
// unsaved week at the same picnic.
fn catch_up() {
  for picnic in picnics.all() {
    latest = read_save(picnic)
    if latest == @kept[picnic - 1].seen { continue }
    @kept[picnic - 1] = Kept(picnic, latest)
    @outside_changes += 1
  }
}

// Text that can't be read is set aside first. Returns false if the storage is full or refused.
fn store(picnic: Picnic, text: Str) -> Bool {
  claim before Storage.set(_, key, _) { key == key_of(picnic) or key == "{key_of(picnic)}.unread" }

  stored = read_save(picnic)
  is_unreadable = stored is not none and diary_in(stored) is none
  if is_unreadable and not Storage.set(:unsent, "{key_of(picnic)}.unread", stored) { return false }
  Storage.set(:unsent, key_of(picnic), text)
}

fn read_save(picnic: Picnic) -> Text? { Storage.get(:unsent, key_of(picnic)) }
