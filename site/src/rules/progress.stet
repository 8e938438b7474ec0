// How far a player has got at each picnic.
import ./diary { Diary }
import ./picnics { Picnic, hamper_for }
import ./seating { seat_count }

// A picnic is untouched while nobody has been fed, and everyone sits as they began.
pub type Progress = untouched | left(Int) | emptied

pub fn progress_at(picnic: Picnic, entries: Diary) -> Progress {
  if entries.is_empty() { return :untouched }
  monday = hamper_for(picnic).monday()
  played = diary.replayed(monday, entries)
  if played == monday { return :untouched }
  if played.is_emptied() { :emptied } else { :left(seat_count - played.day()) }
}
