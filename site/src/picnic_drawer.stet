// Where the picnics' weeks are kept. The browser's storage has no lock, so each has its own key,
// and a save at one can't undo another tab's save at another.
import json { Json }
import page { Storage }
import storage
import ./rules/diary { Diary }
import ./rules/picnics { Picnic }
import ./rules/progress { Progress, progress_at }
import ./rules/week { Week }

const prefix = "pudding-picnic/"

fn key_of(picnic: Picnic) -> Text { "{prefix}{picnic}" }

// So whatever `store` writes for one picnic, it isn't another's week, or the five tables'.
pub proof fn keys_are_apart(one: Picnic, other: Picnic) {
  claim one == other or key_of(one) != key_of(other)
  claim "{key_of(one)}.unread" != key_of(other)
  claim key_of(one) != "pudding" and "{key_of(one)}.unread" != "pudding"
}

data Saved { diary: Diary }
Saved is Json { is_saved = true }

fn diary_in(stored: Text?) -> Diary? { (try json.try_decode<Saved>(try stored)).diary }

// `stored` is the text as this tab last saw it, and `unsaved` is a later week that wouldn't go in.
// `reached` is kept so that a move needn't play all 200 weeks again.
data Kept { stored: Text?, unsaved: Diary?, reached: Progress }

fn Kept.new(picnic: Picnic, stored: Text?, unsaved: Diary? = none) -> Kept {
  Kept { stored, unsaved, reached: progress_at(picnic, unsaved else diary_in(stored) else []) }
}

fn Kept.diary(self) -> Diary { @unsaved else diary_in(@stored) else [] }

// Picnic 1 is first.
var kept = picnics.all().map(picnic => Kept(picnic, Storage.get(:unsent, key_of(picnic))))

pub live progress = @kept.map(it => it.reached)

// This goes up whenever another tab saves, or a save that a crash took comes back.
pub var outside_changes = 0

pub live has_failed = @kept.any(it => it.unsaved is not none)

live other_tabs = storage.watch(prefix, on.outside_change: catch_up())

// Takes in whatever has been saved elsewhere, whether or not this tab heard of it.
pub fn catch_up() {
  for picnic in picnics.all() {
    stored = Storage.get(:unsent, key_of(picnic))
    if stored == @kept[picnic - 1].stored { continue }
    @kept[picnic - 1] = Kept(picnic, stored)
    @outside_changes += 1
  }
}

pub fn week_at(picnic: Picnic) -> Week {
  diary.replayed(picnics.hamper_for(picnic).monday(), @kept[picnic - 1].diary())
}

// If another tab has served a lunch that this one hasn't seen, its week stays, and arrives here as
// an outside change.
pub fn keep(picnic: Picnic, played: Week) {
  seen = diary_in(@kept[picnic - 1].stored) else []
  catch_up()
  stored = copy @kept[picnic - 1].stored
  latest = diary.updated(diary_in(stored) else [], seen, diary.written(played))
  @kept[picnic - 1] = Kept(picnic, stored, unsaved: latest)
  store_unsaved()
}

pub fn try_again() {
  if not @has_failed { return }
  catch_up()
  store_unsaved()
}

// There may be room by now for a week that wouldn't go in before.
fn store_unsaved() {
  for waiting in picnics.all() {
    entries = @kept[waiting - 1].unsaved else continue
    text = json.encode(Saved { diary: entries })
    if store(waiting, text) { @kept[waiting - 1] = Kept(waiting, text) }
  }
}

// Text that can't be read is set aside first. Returns false if the storage is full or refused.
fn store(picnic: Picnic, text: Str) -> Bool {
  claim before Storage.set(_, key, _) { key == key_of(picnic) or key == "{key_of(picnic)}.unread" }

  stored = Storage.get(:unsent, key_of(picnic))
  is_unreadable = stored is not none and diary_in(stored) is none
  if is_unreadable and not Storage.set(:unsent, "{key_of(picnic)}.unread", stored) { return false }
  Storage.set(:unsent, key_of(picnic), text)
}
