// The header's buttons on a touch screen, where a finger is often on the pad.
import test_tabs { BrowserTab, css, wait }
import ./helpers { hold, hold_until, open_on_phone, position }

with test_tabs

const thumb = 2

fn put_finger_on(tab: BrowserTab, target: Str) { tab.finger_down(target, 16.0, 16.0) }

fn tap(tab: BrowserTab, target: Str) {
  put_finger_on(tab, target)
  tab.finger_up()
}

fn hold_brake(tab: BrowserTab) { tab.finger_down("Brake", 20.0, 20.0, finger: thumb) }
fn is_braking(tab: BrowserTab) -> Bool { tab.count(css(".held.brake")) == 1 }
fn tally(tab: BrowserTab) -> Text { tab.texts(css(".tally")).join("") }

fn after_both_gates() -> BrowserTab {
  tab = open_on_phone(390, 800)
  hold(tab, "right", 6s)
  hold_until(tab, "right", () => tally(tab) == "2, par 2")
  tab
}

test "Tow, Hint and Restart answer a tap while a finger is on the brake" {
  set_time_limit(120s)
  tab = after_both_gates()
  hold_brake(tab)
  tap(tab, "Tow")
  expect tally(tab) == "3, par 2" and position(tab) == (46.2, 36.0) and is_braking(tab)
  expect tab.texts(css(".comparison .ours")) == ["medium", "mirrored", "up"]
  tap(tab, "Hint")
  expect tab.texts(css(".hinted .letter")) == ["B"]
  tap(tab, "Restart")
  expect position(tab) == (24.0, 12.0) and tab.count(css(".log b")) == 0 and is_braking(tab)
}

test "with no other finger down, a tap tows once and mutes once" {
  set_time_limit(120s)
  tab = after_both_gates()
  tap(tab, "Tow")
  wait(1s)
  expect tally(tab) == "3, par 2"
  for (name, next) in [("Unmute", "Mute"), ("Mute", "Unmute")] {
    tap(tab, name)
    wait(1s)
    expect tab.is_visible(next)
  }
}

test "a finger that slides from Tow onto the garage tows nothing" {
  set_time_limit(120s)
  tab = after_both_gates()
  hold_brake(tab)
  put_finger_on(tab, "Tow")
  tab.finger_move(css(".stage"), 400.0, 250.0)
  tab.finger_up()
  wait(1s)
  expect tally(tab) == "2, par 2" and is_braking(tab)
}
