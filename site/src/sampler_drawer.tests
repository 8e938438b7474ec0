import test_tabs { BrowserTab, css, wait }
import ./helpers/playing {
  change_seats, choose, follow_hints, open_at, open_on_tuesday, open_page, serve, win,
}
import ./helpers/reading { is_warned, left_at_tables, motto, seated, today }
import ./helpers/saves { store_emptied_tables, store_nursery }

with test_tabs

test "each table keeps its own week, even after a reload" {
  tab = open_on_tuesday()
  change_seats(tab, 2, 6)
  choose(tab, "Attic")
  tab.reload()
  expect seated(tab) == "Alma Basil Clem Dot Ezra Flo" and motto(tab) == "Motto: "
  expect left_at_tables(tab) == ["5 left", "6 left", "6 left", "6 left", "6 left"]
  choose(tab, "Nursery")
  expect seated(tab) == "Bert Fred Cora Dev Edie Ada" and motto(tab) == "Motto: Always"
  tab.click("Take back")
  expect seated(tab) == "Bert Ada Cora Dev Edie Fred" and motto(tab) == "Motto: "
}

test "a pudding is saved when it's smiled at, and not before" {
  tab = open_page()
  change_seats(tab, 1, 2)
  tab.click("Ring the bell")
  tab.reload()
  expect seated(tab) == "Bert Ada Cora Dev Edie Fred" and motto(tab) == "Motto: "
  tab.click("Ring the bell")
  if each(true, false) { tab.click("Skip ahead") } else { wait(2s) }
  tab.reload()
  expect tab.count(css(".holes")) == 1 and motto(tab) == "Motto: Always"
}

test "a lunch that was taken back stays taken back after a reload" {
  tab = open_on_tuesday()
  tab.click("Take back")
  tab.reload()
  expect tab.count(css(".holes")) == 0 and motto(tab) == "Motto: "
}

test "a saved entry that names one child six times is ignored, and other tables still open" {
  tab = open_page()
  tab.store(:unsent, "pudding", `{"diaries":{"nursery":[[1,1,1,1,1,1]],"attic":[[5,4,3,2,1,0]]}}`)
  tab.reload()
  expect seated(tab) == "Ada Bert Cora Dev Edie Fred"
  choose(tab, "Attic")
  expect seated(tab) == "Flo Ezra Dot Clem Basil Alma"
}

test "leaving a table before the pudding arrives unpicks nobody at either" {
  tab = open_page()
  change_seats(tab, 1, 2)
  tab.click("Ring the bell")
  choose(tab, "Orchard")
  wait(20s)
  expect tab.count(css(".thread")) == 0
  expect left_at_tables(tab).all(text => text == "6 left")
}

test "a tab in the middle of lunch follows another that gets there first" {
  (slow, quick) = (open_page(), open_page())
  slow.click("Ring the bell")
  change_seats(quick, 1, 2)
  serve(quick)
  wait(20s)
  expect seated(slow) == "Bert Ada Cora Dev Edie Fred"
  expect motto(slow) == "Motto: Always" and motto(quick) == "Motto: Always"
}

test "two tabs that ring for the same pudding unpick one child" {
  (first, second) = (open_page(), open_page())
  change_seats(first, 1, 2)
  wait(1s)
  first.click("Ring the bell")
  second.click("Ring the bell")
  wait(20s)
  expect first.count(css(".holes")) == 1 and second.count(css(".holes")) == 1
}

test "the game can be played when its storage is damaged or full" {
  tab = open_page()
  tab.store(each(test_tabs.TabStorageArea.local, :unsent), "pudding", "custard")
  tab.reload()
  tab.set_storage_full(true)
  change_seats(tab, 1, 2)
  serve(tab)
  expect motto(tab) == "Motto: Always"
}

// A browser that's killed can lose its last minute of :local, but not of :unsent.
test "a pudding outlasts a crash of the browser" {
  tab = open_on_tuesday()
  for key in tab.stored_keys(:local) { tab.store(:local, key, none, is_heard: false) }

  tab.reload()
  expect seated(tab) == "Bert Ada Cora Dev Edie Fred" and motto(tab) == "Motto: Always"
}

test "weeks that an earlier version saved are carried over, even those that aren't opened" {
  tab = test_tabs.open_blank_tab()
  tab.store(
    :local,
    "pudding",
    `{"last_opened":"attic","diaries":{"nursery":[[1,0,2,3,4,5],[1,0,2,3,4,5]]}}`,
  )
  tab.visit("/")
  change_seats(tab, 1, 2)
  tab.reload()
  expect seated(tab) == "Basil Alma Clem Dot Ezra Flo"
  choose(tab, "Nursery")
  expect motto(tab) == "Motto: Always"
  tab.click("Take back")
  tab.reload()
  expect motto(tab) == "Motto: "
}

test "a move in a tab that missed two puddings doesn't erase them, and the tab catches up" {
  tab = open_page()
  store_nursery(tab, 2, is_heard: false)
  change_seats(tab, 3, 4)
  expect motto(tab) == "Motto: Always ask"
  tab.reload()
  expect motto(tab) == "Motto: Always ask"
}

test "looking at a table leaves its diary alone, even the entries that can't be played" {
  tab = open_page()
  attic = `"attic":[[0,1,2,3,4,5],[5,4,3,2,1,0]]`
  tab.store(:unsent, "pudding", `{"diaries":{` + attic + `}}`)
  choose(tab, "Attic")
  expect tab.stored(:unsent, "pudding") is some(text) and text.contains(attic)
}

type Deed = move | win | take_back | leave_and_return

test "whatever a tab does, a lunch that it hasn't seen is kept" {
  deed = each(Deed.all)
  tab = open_on_tuesday()

  // This tab is about to win Tuesday's pudding with other seats than the saved ones.
  change_seats(tab, 4, 5)
  change_seats(tab, 2, 3)
  store_nursery(tab, 2, is_heard: false)
  match deed {
    :move => change_seats(tab, 2, 6)
    :win => for label in ["Ring the bell", "Skip ahead"] { tab.click(label) }
    :take_back => tab.click("Take back")
    :leave_and_return => for title in ["Attic", "Nursery"] { choose(tab, title) }
  }

  for shown in [tab, open_page()] {
    expect seated(shown) == "Bert Ada Cora Edie Dev Fred" and motto(shown) == "Motto: Always ask"
  }
}

test "five finished weeks that were saved earlier still open as finished" {
  tab = open_page()
  store_emptied_tables(tab)
  tab.reload()
  expect left_at_tables(tab).count(left => left == "emptied") == 5
  expect motto(tab) == "Motto: Thank you for having had us"
}

test "a week at the Orchard opens on Wednesday, with Olive's and Ruth's puddings" {
  tab = open_at(:orchard)
  for (a, b) in [(1, 3), (4, 6)] { change_seats(tab, a, b) }
  expect seated(tab) == "Olive Ned Mei Ruth Quinn Pip"
  serve(tab)
  tab.click("On to Tuesday")
  for (a, b) in [(2, 6), (3, 5), (4, 5)] { change_seats(tab, a, b) }
  expect seated(tab) == "Olive Pip Quinn Mei Ruth Ned"
  serve(tab)
  tab.reload()
  expect today(tab) == "Wednesday." and motto(tab) == "Motto: Tidy children"
  expect tab.texts(css(".calendar i")) == ["Olive", "Ruth"]
}

// Tuesday's pudding at the Nursery couldn't be saved, and now there's room.
fn open_after_full() -> BrowserTab {
  tab = open_on_tuesday()
  tab.set_storage_full(true)
  win(tab)
  expect is_warned(tab)
  tab.set_storage_full(false)
  tab
}

test "once there's room, a tab saves its lunches, though another has been to a different table" {
  set_time_limit(120s)
  has_moved = each(false, true)
  (first, second) = (open_after_full(), open_page())
  choose(second, "Attic")
  if has_moved { change_seats(second, 1, 2) }
  second.close()
  for _ in 0..2 { win(first) }

  choose(first, "Orchard")
  win(first)
  expect not is_warned(first)
  first.reload()
  expect left_at_tables(first) == ["2 left", "6 left", "5 left", "6 left", "6 left"]
  choose(first, "Attic")
  expect seated(first)
    == if has_moved { "Basil Alma Clem Dot Ezra Flo" } else { "Alma Basil Clem Dot Ezra Flo" }
}

test "a warning that's dismissed comes back with the next move that can't be saved" {
  tab = open_page()
  tab.set_storage_full(true)
  for _ in 0..3 {
    change_seats(tab, 1, 3)
    expect is_warned(tab)
    tab.click("Dismiss")
    wait(1s)
    expect not is_warned(tab)
  }
}

test "if two tabs move at one table while storage is full, the one that couldn't save says so" {
  set_time_limit(120s)
  (first, second) = (open_after_full(), open_page())
  change_seats(second, 2, 6)
  for title in ["Nursery", "Attic"] {
    choose(first, title)
    first.press_in("Dismiss", "enter")
    follow_hints(first)
    expect is_warned(first)
  }

  first.reload()
  choose(first, "Nursery")
  expect seated(first) == "Bert Fred Cora Dev Edie Ada" and not is_warned(first)
}

test "lunches that couldn't be saved go in even if room was made by erasing the save" {
  tab = open_after_full()
  tab.store(:unsent, "pudding", none, is_heard: each(true, false))
  choose(tab, "Attic")
  tab.reload()
  expect left_at_tables(tab)[0] == "4 left"
}

test "the five tables' save is set aside if it can't be read" {
  tab = open_page()
  tab.store(:unsent, "pudding", "custard", is_heard: each(true, false))
  change_seats(tab, 1, 2)
  tab.reload()
  expect seated(tab) == "Bert Ada Cora Dev Edie Fred"
  expect tab.stored(:unsent, "pudding.unread") == "custard"
}
