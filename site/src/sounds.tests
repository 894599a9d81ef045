import test_tabs { BrowserTab, open_tab, wait }
import ./helpers/page { FakeSpeaker, hold }

with test_tabs, Speaker = FakeSpeaker {}

fn open_with_sound() -> BrowserTab {
  tab = open_tab("/")
  tab.set_frame_rate(10)
  tab
}

test "a scrape makes a sound, unless it's muted" {
  is_muting = each(false, true)
  tab = open_with_sound()
  if is_muting { tab.press("m") }
  hold(tab, "up", 1500ms)
  expect Speaker.tunes == if is_muting { 0 } else { 1 }
}

test "the sound is started by the press of a key, before there's a note to play" {
  tab = open_with_sound()
  expect Speaker.wakes == 0
  tab.key_down("right")
  expect Speaker.wakes > 0 and Speaker.tunes == 0
}

type Press = flying_key | shortcut | button | garage | pad_down | pad_up | leaving_a_dialog

// A phone puts the sound to sleep for a call, so it isn't only the first press that matters.
test "each kind of press wakes the sound unless it's muted, and the flight never does" {
  set_time_limit(120s)
  kind = each(Press.all)
  is_muting = each(false, true)
  tab = open_with_sound()
  if is_muting { tab.click("Mute") }
  if kind == :pad_up { tab.fire_event("Brake", "pointerdown") }
  if kind == :leaving_a_dialog { tab.click("Help") }

  before = copy Speaker.wakes
  match kind {
    :flying_key => tab.key_down("up")
    :shortcut => tab.key_down("v")
    :button => tab.click("Valet")
    :garage => tab.click("2. Compacts Only")
    :pad_down => tab.fire_event("Up thruster", "pointerdown")
    :pad_up => tab.fire_event("Brake", "pointerup")
    :leaving_a_dialog => tab.click("Understood")
  }

  after = copy Speaker.wakes
  expect if is_muting { after == 0 } else { after > before }
  wait(5s)
  expect Speaker.wakes == after
}

test "the press that turns the sound on wakes it, and the one that turns it off doesn't" {
  tab = open_with_sound()
  is_by_key = each(false, true)
  if is_by_key { tab.press("m") } else { tab.click("Mute") }
  expect Speaker.wakes == 0
  if is_by_key { tab.press("m") } else { tab.click("Unmute") }
  expect Speaker.wakes > 0
}
