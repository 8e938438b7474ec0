// How far a player has got at each picnic.
import ./diary { Diary }
import ./picnics { Picnic, hamper_for, picnic_count }
import ./samplers { Sampler }
import ./seating { seat_count }
import ./venue { Venue }

// A picnic is untouched while nobody has been fed, and everyone sits as they began.
pub type Progress = untouched | left(Int) | emptied

pub fn progress_at(picnic: Picnic, entries: Diary) -> Progress {
  if entries.is_empty() { return :untouched }
  monday = hamper_for(picnic).monday()
  played = diary.replayed(monday, entries)
  if played == monday { return :untouched }
  if played.is_emptied() { :emptied } else { :left(seat_count - played.day()) }
}

// Where Next table goes from one that's emptied. `reached` starts with picnic 1.
pub fn next_venue(emptied: Venue, reached: [Progress]) -> Venue? {
  after = match emptied {
    :sampler(sampler) => {
      if Sampler.all.get(Int(sampler) + 1) is some(next) { return :sampler(next) }
      picnic_count
    }
    :picnic(picnic) => picnic
  }

  :picnic(try next_to_play(after, reached))
}

// The next picnic that isn't emptied, going round from the last to the first.
fn next_to_play(after: Picnic, reached: [Progress]) -> Picnic? {
  require reached.size == picnic_count

  // Nobody is sent to an emptied picnic, or left with nowhere to go while there's one to play.
  claim if result is some(next) { reached[next - 1] != :emptied }
  claim (result is none) == reached.all(it => it == :emptied)

  // None is passed over.
  claim if result is some(next) {
    every other: Picnic {
      if is_on_the_way(after, other, next) { reached[other - 1] == :emptied }
    }
  }

  for higher in after + 1..=picnic_count {
    if reached[higher - 1] != :emptied { return higher }
  }

  for lower in 1..=after {
    if reached[lower - 1] != :emptied { return lower }
  }

  none
}

spec fn is_on_the_way(from: Picnic, other: Picnic, to: Picnic) -> Bool {
  if from < to { from < other < to } else { other > from or other < to }
}
