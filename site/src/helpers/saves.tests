// Saves to start a test from, or to arrive as another tab's. They're written here as the browser
// holds them, and never by the drawers' own types.
import json
import test_tabs { BrowserTab }
import ../rules/diary { Diary }
import ../rules/picnics { Picnic }
import ../rules/samplers { Sampler }

// Bert has pudding on Monday, in seat 1, and Dev on Tuesday, in seat 5.
const nursery_week = `[[1,0,2,3,4,5],[1,0,2,4,3,5],[1,0,2,5,3,4],[1,0,2,4,3,5],[1,5,2,4,3,0],[1,5,2,4,3,0],[1,5,2,4,3,0]]`

// These are real saves, as the browser holds them. rules/samplers.tests has every other lunch.
fn five_emptied_tables() -> Text {
  diaries = [
    `"nursery":` + nursery_week,
    `"schoolroom":[[0,1,2,4,3,5],[0,1,2,3,4,5],[0,2,1,4,3,5],[0,1,2,4,3,5],[0,4,2,1,3,5],[0,4,2,1,3,5],[0,4,2,1,3,5]]`,
    `"orchard":[[2,1,0,5,4,3],[2,4,0,3,5,1],[2,3,1,0,5,4],[2,4,3,0,5,1],[2,3,4,0,5,1],[2,3,4,0,5,1],[2,3,4,0,5,1]]`,
    `"vicarage":[[4,1,2,5,0,3],[4,1,3,2,0,5],[4,2,3,1,0,5],[4,2,0,1,3,5],[4,2,3,1,0,5],[4,2,3,1,0,5],[4,2,3,1,0,5]]`,
    `"attic":[[3,2,1,0,4,5],[3,2,5,0,4,1],[3,1,2,0,4,5],[3,2,1,0,4,5],[3,0,1,2,4,5],[3,0,1,2,4,5],[3,0,1,2,4,5]]`,
  ]
  `{"last_opened":"attic","diaries":{` + diaries.join(",") + `}}`
}

pub fn store_emptied_tables(tab: BrowserTab) {
  tab.store(:unsent, "pudding", five_emptied_tables())
}

// The other four tables are left as new.
pub fn store_table(tab: BrowserTab, sampler: Sampler, entries: Diary, is_heard: Bool = true) {
  text = `{"diaries":{"` + sampler.name + `":` + json.encode(entries) + "}}"
  tab.store(:unsent, "pudding", text, is_heard: is_heard)
}

// The Nursery after this many puddings. Nobody has moved since, unless they're seated to win again.
pub fn store_nursery(
  tab: BrowserTab,
  puddings: Int,
  is_seated_to_win: Bool = false,
  is_heard: Bool = true,
) {
  days = json.decode<Diary>(nursery_week)
  today = days[if is_seated_to_win { puddings } else { puddings - 1 }]
  store_table(tab, :nursery, days[..puddings] + [today], is_heard: is_heard)
}

pub fn store_friday(tab: BrowserTab) { store_nursery(tab, 4, is_seated_to_win: true) }

// A picnic's save, as the browser holds it, after this many puddings.
pub fn save_after(picnic: Picnic, puddings: Int) -> Text {
  entries = picnics.emptied_diary(picnic)[..puddings + 1]
  `{"diary":` + json.encode(entries) + "}"
}

pub fn store_picnic(tab: BrowserTab, picnic: Picnic, puddings: Int, is_heard: Bool = true) {
  tab.store(:unsent, "pudding-picnic/{picnic}", save_after(picnic, puddings), is_heard: is_heard)
}
