// Saves to start a test from, or to arrive as another tab's. They're written here as the browser
// holds them, and never by the drawers' own types.
import json
import test_tabs { BrowserTab }
import ../rules/picnics { Picnic }

// These are real saves, as the browser holds them. rules/samplers.tests has every other lunch.
pub fn five_emptied_tables() -> Text {
  diaries = [
    `"nursery":[[1,0,2,3,4,5],[1,0,2,4,3,5],[1,0,2,5,3,4],[1,0,2,4,3,5],[1,5,2,4,3,0],[1,5,2,4,3,0],[1,5,2,4,3,0]]`,
    `"schoolroom":[[0,1,2,4,3,5],[0,1,2,3,4,5],[0,2,1,4,3,5],[0,1,2,4,3,5],[0,4,2,1,3,5],[0,4,2,1,3,5],[0,4,2,1,3,5]]`,
    `"orchard":[[2,1,0,5,4,3],[2,4,0,3,5,1],[2,3,1,0,5,4],[2,4,3,0,5,1],[2,3,4,0,5,1],[2,3,4,0,5,1],[2,3,4,0,5,1]]`,
    `"vicarage":[[4,1,2,5,0,3],[4,1,3,2,0,5],[4,2,3,1,0,5],[4,2,0,1,3,5],[4,2,3,1,0,5],[4,2,3,1,0,5],[4,2,3,1,0,5]]`,
    `"attic":[[3,2,1,0,4,5],[3,2,5,0,4,1],[3,1,2,0,4,5],[3,2,1,0,4,5],[3,0,1,2,4,5],[3,0,1,2,4,5],[3,0,1,2,4,5]]`,
  ]
  `{"last_opened":"attic","diaries":{` + diaries.join(",") + `}}`
}

// Saves the Nursery as another tab would, with Monday to Thursday won.
pub fn store_friday(tab: BrowserTab) {
  diary = "[[1,0,2,3,4,5],[1,0,2,4,3,5],[1,0,2,5,3,4],[1,0,2,4,3,5],[1,5,2,4,3,0]]"
  tab.store(:unsent, "pudding", `{"diaries":{"nursery":` + diary + `}}`)
}

// A picnic's save, as the browser holds it, after this many puddings.
pub fn save_after(picnic: Picnic, puddings: Int) -> Text {
  entries = picnics.emptied_diary(picnic)[..puddings + 1]
  `{"diary":` + json.encode(entries) + "}"
}

// Saves a picnic as another tab would.
pub fn store_picnic(tab: BrowserTab, picnic: Picnic, puddings: Int, is_heard: Bool = true) {
  tab.store(:unsent, "pudding-picnic/{picnic}", save_after(picnic, puddings), is_heard: is_heard)
}
