import test_tabs { css, wait }
import ../helpers { change_seats, motto, open_on_tuesday, seated, serve }

with test_tabs

test "a double click on Take back takes back one lunch, and a later press takes another" {
  tab = open_on_tuesday()
  change_seats(tab, 4, 5)
  serve(tab)
  tab.click("On to Wednesday")
  wait(1s)
  tab.double_click("Take back")
  expect tab.texts(css(".goal b")) == ["Tuesday."] and not tab.is_visible(css("dialog"))
  expect seated(tab) == "Bert Ada Cora Edie Dev Fred" and motto(tab) == "Motto: Always"
  expect tab.count(css(".holes")) == 1 and tab.is_visible("Bert, seat 1, unpicked")
  wait(2s)
  tab.click("Take back")
  expect tab.texts(css(".goal b")) == ["Monday."]
}
