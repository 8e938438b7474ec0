// These use the browser's real speaker. music_box.tests has a fake, which counts the notes.
import test_tabs { open_tab, wait }
import ./helpers/playing { change_seats }

with test_tabs

test "the sound stays off once it's turned off" {
  tab = open_tab("/")
  expect tab.is_checked("Sound")
  tab.click("Sound")
  tab.reload()
  expect not tab.is_checked("Sound")
}

test "a lunch plays to its end with the sound on, and the next starts after it's been off" {
  set_time_limit(120s)
  tab = open_tab("/")
  tab.set_frame_rate(4)
  change_seats(tab, 1, 2)
  tab.click("Ring the bell")
  wait(20s)
  expect tab.is_visible("On to Tuesday")
  for label in ["Sound", "Sound", "On to Tuesday", "Ring the bell"] { tab.click(label) }
  expect tab.is_visible("Skip ahead")
}
