import test_tabs { BrowserTab, css }
import ./helpers/playing {
  change_seats, open_at, open_basket, open_on_tuesday, open_page, open_picnic, serve,
}
import ./helpers/reading { held, left_at_tables, narration, plates, seated, today }
import ./helpers/saves { save_after, store_emptied_tables, store_picnic }

with test_tabs

const sent_back = "Back to your own seats, please."
const nobody_moves = "Nobody needs to move."

fn open_muddled() -> BrowserTab {
  tab = open_page()
  for (a, b) in [(1, 4), (2, 6), (4, 5)] { change_seats(tab, a, b) }
  expect seated(tab) == "Dev Fred Cora Edie Ada Bert"
  tab
}

test "nobody needs to move on a fresh page" {
  tab = open_page()
  tab.click("Own seats")
  expect seated(tab) == "Ada Bert Cora Dev Edie Fred" and narration(tab) == nobody_moves
}

test "Own seats clears a failed lunch, and sends each child back with their sandwich, and saves" {
  tab = open_muddled()
  for label in ["Ring the bell", "Skip ahead"] { tab.click(label) }
  expect tab.count(css(".thread")) > 0 and tab.count(css("button.turn")) == 12
  if each(false, true) { tab.click("Turn 3") }

  tab.click("Own seats")
  expect tab.count(css(".thread, button.turn, .current, dialog")) == 0 and today(tab) == "Monday."
  expect seated(tab) == "Ada Bert Cora Dev Edie Fred" and narration(tab) == sent_back
  expect plates(tab)[..6] == ["sardine", "strawberry jam", "cheese", "egg", "plum jam", "cress"]
  expect tab.is_visible("Ring the bell")
  tab.reload()
  expect seated(tab) == "Ada Bert Cora Dev Edie Fred"
}

test "Own seats undoes the seating that Take back leaves" {
  tab = open_page()
  change_seats(tab, 1, 2)
  serve(tab)
  tab.click("Take back")
  expect today(tab) == "Monday." and seated(tab) == "Bert Ada Cora Dev Edie Fred"
  tab.click("Own seats")
  expect seated(tab) == "Ada Bert Cora Dev Edie Fred"
}

test "Own seats takes away a hint's marks, and puts down whoever is held" {
  tab = open_muddled()
  for label in ["Hint", "Cora, seat 3"] { tab.click(label) }
  expect tab.count(css(".mark")) == 2 and held(tab) == 1
  tab.click("Own seats")
  expect tab.count(css(".hinted, .mark")) == 0 and held(tab) == 0
  tab.click("Ada, seat 1")
  expect seated(tab) == "Ada Bert Cora Dev Edie Fred"
  expect narration(tab) == "Who should Ada change places with?"
}

test "if nobody would move, a failed lunch and a hint's marks stay, and nothing is saved" {
  tab = open_page()
  for label in ["Ring the bell", "Skip ahead", "Hint", "Cora, seat 3"] { tab.click(label) }
  expect held(tab) == 1
  tab.click("Own seats")
  expect held(tab) == 0 and narration(tab) == nobody_moves
  expect tab.count(css(".thread")) == 18 and tab.count(css(".mark")) == 2
  expect tab.stored(:unsent, "pudding") is none
}

test "Own seats is disabled from the bell until the next day, and takes back no lunch" {
  tab = open_at(:schoolroom)
  change_seats(tab, 1, 5)
  for label in ["Ring the bell", "Skip ahead", "Skip ahead"] {
    tab.click(label)
    expect tab.is_disabled("Own seats") and tab.is_disabled("Hint")
  }

  for label in ["On to Tuesday", "Own seats"] { tab.click(label) }
  expect today(tab) == "Tuesday." and left_at_tables(tab)[1] == "5 left"
  expect seated(tab) == "Gus Hetty Ivo June Kit Lola" and tab.is_visible("Lola, seat 6, unpicked")
  expect plates(tab)[..6] == ["plum jam", "cress", "sardine", "strawberry jam", "egg", "cheese"]
  tab.click("Take back")
  expect today(tab) == "Monday." and seated(tab) == "Kit Hetty Ivo June Gus Lola"
}

test "Own seats is disabled at an emptied table, even after its quiet lunch" {
  tab = open_page()
  store_emptied_tables(tab)
  expect today(tab) == "Sunday." and tab.is_disabled("Own seats")
  for label in ["The stitched bell", "Skip ahead"] { tab.click(label) }
  expect tab.is_disabled("Own seats") and tab.is_disabled("Hint")
}

test "a child who was unpicked in another's seat stays there, and the rest go back who can" {
  tab = open_on_tuesday()
  tab.click("Own seats")
  expect seated(tab) == "Bert Ada Cora Dev Edie Fred" and narration(tab) == nobody_moves
  for (a, b) in [(2, 4), (2, 6)] { change_seats(tab, a, b) }
  expect seated(tab) == "Bert Fred Cora Ada Edie Dev"
  for said in [sent_back, nobody_moves] {
    tab.click("Own seats")
    expect seated(tab) == "Bert Ada Cora Dev Edie Fred" and narration(tab) == said
  }

  tab.reload()
  expect today(tab) == "Tuesday." and seated(tab) == "Bert Ada Cora Dev Edie Fred"
  expect tab.is_visible("Bert, seat 1, unpicked")
}

test "a child who makes way takes the seat that's left at the end of the chain" {
  tab = open_on_tuesday()
  for (a, b) in [(2, 3), (3, 4)] { change_seats(tab, a, b) }
  expect seated(tab) == "Bert Cora Dev Ada Edie Fred"
  tab.click("Own seats")
  expect seated(tab) == "Bert Ada Cora Dev Edie Fred"
}

test "Own seats comes after Hint for Tab, and works by either key" {
  tab = open_muddled()
  tab.focus("Hint")
  for key in ["tab", each("enter", "space")] { tab.press(key) }
  expect seated(tab) == "Ada Bert Cora Dev Edie Fred" and tab.is_focused("Own seats")
}

test "Own seats in a second tab leaves a picnic untouched in both" {
  (first, second) = (open_picnic(7), open_picnic(7))
  change_seats(first, 1, 2)
  open_basket(first)
  expect first.is_visible("Picnic 7, 6 left")
  first.click("Close")
  second.click("Own seats")
  for tab in [first, second] {
    expect seated(tab) == "Theo Rafi Freda Davy Edith Gita"
    open_basket(tab)
    expect tab.is_visible("Picnic 7, untouched")
  }
}

test "Own seats doesn't erase a lunch that its tab has missed" {
  tab = open_picnic(7)
  change_seats(tab, 1, 2)
  store_picnic(tab, 7, 1, is_heard: false)
  expect today(tab) == "Monday."
  tab.click("Own seats")
  expect today(tab) == "Tuesday." and narration(tab) != sent_back
  expect tab.stored(:unsent, "pudding-picnic/7") == save_after(7, 1)
}
