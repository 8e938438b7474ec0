import test_tabs { BrowserTab, becomes_true, open_tab, wait }
import ./helpers/playing { change_seats, open_on_tuesday }
import ./helpers/reading { narration }

type FakeSpeaker {}

FakeSpeaker is Speaker {
  fn play(self, _semitones: Int, _delay_seconds: F64, _loudness: F64) {}
  fn drop_all(self) {}
}

with test_tabs, Speaker = FakeSpeaker {}

// By then the speaker has been given nine notes for the bell, one for the swap and five for the
// tune.
fn open_as_bert_smiles() -> BrowserTab {
  tab = open_tab("/")
  tab.set_frame_rate(4)
  change_seats(tab, 1, 2)
  tab.click("Ring the bell")
  expect becomes_true(3s, () => narration(tab) == "Bert gets the blancmange, and smiles.")
  expect Speaker.play.calls.size == 15 and Speaker.drop_all.calls.size == 0
  tab
}

test "turning Sound off ends a tune at once, and turning it straight back on doesn't resume it" {
  tab = open_as_bert_smiles()
  tab.set_storage_full(each(false, true))
  tab.click("Sound")
  expect Speaker.drop_all.calls.size == 1
  tab.click("Sound")
  wait(20s)
  expect Speaker.play.calls.size == 15

  for label in ["On to Tuesday", "Ring the bell"] { tab.click(label) }
  expect Speaker.play.calls.size == 25 and Speaker.drop_all.calls.size == 1
}

test "nothing is played while Sound is off" {
  tab = open_on_tuesday()
  expect not tab.is_checked("Sound") and Speaker.play.calls.size == 0
}

test "turning Sound off in another tab ends this one's tune too" {
  tab = open_as_bert_smiles()
  tab.store(:local, "pudding-sound", "false")
  expect not tab.is_checked("Sound") and Speaker.drop_all.calls.size == 1
}
