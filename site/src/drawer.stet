// Where the weeks are kept between visits, which is the browser's storage. There are two kinds of
// save, and this chooses between them. Each has a drawer of its own, with the same four functions.
//
//                          sampler_drawer.stet              picnic_drawer.stet
//   A save has             all five tables' weeks           one picnic's week
//   Its key is             "pudding"                        "pudding-picnic/42"
//   Opening a table        writes to the save               only reads
//   If another tab saves   this tab keeps its own, and      this tab drops its own, and
//   over unsaved moves     saves none until a reload        follows the other
//   The warning            can be dismissed                 stays while any week is unsaved
import storage
import ./picnic_drawer
import ./rules/picnics { Picnic }
import ./rules/venue { Venue }
import ./rules/week { Week }
import ./sampler_drawer

// This goes up whenever another tab saves, or a save that a crash took comes back.
pub live outside_changes = sampler_drawer.outside_changes + picnic_drawer.outside_changes

// This is 0 if one of the five tables was opened since. It's apart from their save, so that nothing
// at a picnic writes to their weeks.
live last_picnic = storage.slot("pudding-last-picnic", 0, area: :unsent, shows_notice: false)

pub fn last_opened() -> Venue {
  if Picnic.of(@last_picnic.value) is some(picnic) { return :picnic(picnic) }
  :sampler(sampler_drawer.last_opened)
}

pub fn week_at(at: Venue) -> Week {
  match at {
    :sampler(sampler) => sampler_drawer.week_at(sampler)
    :picnic(picnic) => picnic_drawer.week_at(picnic)
  }
}

pub fn note_opened(at: Venue) {
  match at {
    :sampler(sampler) => sampler_drawer.note_opened(sampler)
    :picnic(_) => picnic_drawer.note_opened()
  }

  note_last_picnic(at)
}

// If another tab has served a lunch that this one hasn't seen, its week stays, and arrives here as
// an outside change. The other drawer tries again too, since there may be room by now.
pub fn keep(at: Venue, played: Week) {
  match at {
    :sampler(sampler) => {
      sampler_drawer.keep(sampler, played)
      picnic_drawer.try_again()
    }
    :picnic(picnic) => {
      picnic_drawer.keep(picnic, played)
      sampler_drawer.try_again()
    }
  }

  note_last_picnic(at)
}

fn note_last_picnic(at: Venue) {
  @last_picnic.set(if at is :picnic(picnic) { picnic } else { 0 })
}
