import test_tabs { BrowserTab, css, role, wait }
import ./helpers/playing {
  change_seats, choose_picnic, follow_hints, open_page, open_picnic, touched, win,
}
import ./helpers/reading { is_at, is_unpicked, seated, today }
import ./helpers/saves { store_picnic, store_table }

with test_tabs

test "two tabs at two picnics can win at the same moment, and each reloads at its own" {
  set_time_limit(120s)
  (five, six) = (open_picnic(5), open_picnic(6))
  for tab in [five, six] { follow_hints(tab) }
  for label in ["Ring the bell", "Skip ahead"] {
    for tab in [five, six] { tab.click(label) }
  }

  for tab in [five, six] { tab.reload() }

  expect is_at(five, 5) and today(five) == "Tuesday."
  expect is_at(six, 6) and today(six) == "Tuesday."
}

fn others_than(tab: BrowserTab, own: Str) -> List<(Text, Text?)> {
  allowed: List<Text> = [own, "{own}.replaced", "pudding-last-picnic"]
  keys = tab.stored_keys(:unsent).filter(key => not allowed.has(key))
  keys.map(key => (key, tab.stored(:unsent, key)))
}

// These texts would be written back without their spaces, so even a save that changed nothing
// shows.
test "playing at a picnic writes to no other week, and nor does playing at a table" {
  set_time_limit(120s)
  (address, own) = each(("/?picnic=2", "pudding-picnic/2"), ("/", "pudding"))
  tab = open_page()
  tab.store(:unsent, "pudding", `{ "diaries": {"attic": [[5,4,3,2,1,0]]} }`)
  for picnic in [1, 20, 200] {
    tab.store(:unsent, key_of(picnic), `{ "diary": [[5,4,3,2,1,0]] }`)
  }

  before = others_than(tab, own)
  playing = open_page(address: address)
  win(playing)
  playing.click("Take back")
  expect before.size >= 3 and others_than(playing, own) == before
}

test "a picnic's pudding is saved when it's smiled at, and stays taken back after a reload" {
  tab = open_picnic(3)
  follow_hints(tab)
  arranged = seated(tab)
  tab.click("Ring the bell")
  tab.reload()
  expect today(tab) == "Monday." and seated(tab) == arranged
  for label in ["Ring the bell", "Skip ahead"] { tab.click(label) }

  // A browser that's killed can lose its last minute of :local.
  for key in tab.stored_keys(:local).filter(key => key != "pudding-sound") {
    tab.store(:local, key, none, is_heard: false)
  }

  tab.reload()
  expect today(tab) == "Tuesday."
  tab.click("Take back")
  tab.reload()
  expect today(tab) == "Monday." and seated(tab) == arranged
}

test "two tabs at one picnic keep in step, even if both ring for the same pudding" {
  set_time_limit(120s)
  (first, second) = (open_picnic(4), open_picnic(4))
  follow_hints(first)
  wait(1s)
  expect seated(second) == seated(first)
  for tab in [first, second] { tab.click("Ring the bell") }

  wait(35s)
  expect first.count(css(".holes")) == 1 and second.count(css(".holes")) == 1
}

test "a save at another picnic or table doesn't end the lunch on show" {
  tab = open_picnic(4)
  tab.click("Ring the bell")
  store_picnic(tab, 5, 2)
  store_table(tab, :nursery, [[5, 4, 3, 2, 1, 0]])
  wait(1s)
  expect tab.is_visible("Skip ahead") and is_at(tab, 4)
}

type Deed = move | win | take_back

test "whatever a tab does at a picnic, a lunch that it hasn't seen is kept" {
  deed = each(Deed.all)
  tab = open_picnic(8)
  store_picnic(tab, 8, 1)
  store_picnic(tab, 8, 3, is_heard: false)
  expect today(tab) == "Tuesday."
  match deed {
    :move => {
      free = [1, 2, 3, 4, 5, 6].filter(number => not is_unpicked(tab, number))
      change_seats(tab, free[1], free[2])
    }
    :win => for label in ["Ring the bell", "Skip ahead"] { tab.click(label) }
    :take_back => tab.click("Take back")
  }

  expect today(tab) == "Thursday." and today(open_picnic(8)) == "Thursday."
}

test "a damaged save loses one picnic alone, and is set aside when that's next played" {
  tab = open_page()
  damaged = each("custard", `{"diary":[[0,1,"2"]]}`, "\{}")
  tab.store(:unsent, key_of(1), damaged)
  store_picnic(tab, 2, 2)
  expect today(open_picnic(2)) == "Wednesday."
  first = open_picnic(1)
  expect today(first) == "Monday." and first.stored(:unsent, key_of(1)) == damaged
  change_seats(first, 1, 2)
  moved = seated(first)
  first.reload()
  expect seated(first) == moved and first.stored(:unsent, "pudding-picnic/1.unread") == damaged
}

test "a picnic can be played while storage is full, which it says, and is saved once there's room" {
  tab = open_picnic(3)
  tab.set_storage_full(true)
  win(tab)
  expect today(tab) == "Tuesday."
  expect tab.texts(role(:alert)) == ["Your changes couldn’t be saved on this device."]
  tab.set_storage_full(false)
  win(tab)
  expect tab.count(role(:alert)) == 0
  tab.reload()
  expect today(tab) == "Wednesday."
}

test "a week that storage had no room for is still there after another picnic" {
  tab = open_picnic(3)
  tab.set_storage_full(true)
  win(tab)
  choose_picnic(tab, 4)
  expect today(tab) == "Monday." and touched(tab) == ["3 5 left"]
  tab.set_storage_full(false)
  change_seats(tab, 1, 2)
  tab.reload()
  expect touched(tab) == ["3 5 left", "4 6 left"]
}

test "a picnic opens as it's saved, even if this tab didn't hear of that" {
  tab = open_page()
  store_picnic(tab, 8, 3, is_heard: false)
  choose_picnic(tab, 8)
  expect today(tab) == "Thursday."
}
