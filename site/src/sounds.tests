import test_tabs { BrowserTab, open_tab }
import ./helpers { hold }

type FakeSpeaker { wakes: Int = 0, tunes: Int = 0 }

FakeSpeaker is Speaker {
  fn wake(edit self) { @wakes += 1 }
  fn play(edit self, _frequencies: [F64]) { @tunes += 1 }
}

with test_tabs, Speaker = FakeSpeaker {}

fn open_with_sound() -> BrowserTab {
  tab = open_tab("/")
  tab.set_frame_rate(10)
  tab
}

test "a scrape makes a sound, unless it's muted" {
  is_muting = each(false, true)
  tab = open_with_sound()
  if is_muting { tab.press("m") }
  hold(tab, "up", 1500ms)
  expect Speaker.tunes == if is_muting { 0 } else { 1 }
}

test "the sound is started by the press of a key, before there's a note to play" {
  tab = open_with_sound()
  expect Speaker.wakes == 0
  tab.key_down("right")
  expect Speaker.wakes > 0 and Speaker.tunes == 0
}
