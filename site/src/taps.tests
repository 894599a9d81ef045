// The header's buttons on a touch screen, where a finger is often on the pad.
import test_tabs { BrowserTab, css, role, wait }
import ./helpers/page { gates_taken, hold, hold_until, open_on_phone, position, tally }

with test_tabs

const thumb = 2

fn put_finger_on(tab: BrowserTab, target: Str) { tab.finger_down(target, 16.0, 16.0) }

fn tap(tab: BrowserTab, target: Str) {
  put_finger_on(tab, target)
  tab.finger_up()
}

fn hold_brake(tab: BrowserTab) { tab.finger_down("Brake", 20.0, 20.0, finger: thumb) }
fn is_braking(tab: BrowserTab) -> Bool { tab.count(css(".held.brake")) == 1 }

fn after_both_gates() -> BrowserTab {
  tab = open_on_phone(390, 800)
  hold(tab, "right", 6s)
  hold_until(tab, "right", () => tally(tab) == "2, par 2")
  tab
}

test "Tow, Hint and Restart answer a tap while a finger is on the brake" {
  set_time_limit(120s)
  tab = after_both_gates()
  hold_brake(tab)
  tap(tab, "Tow")
  expect tally(tab) == "3, par 2" and position(tab) == (46.2, 36.0) and is_braking(tab)
  expect tab.texts(css(".comparison .ours")) == ["medium", "mirrored", "up"]
  tap(tab, "Hint")
  expect tab.texts(css(".hinted .letter")) == ["B"]
  tap(tab, "Restart")
  expect position(tab) == (24.0, 12.0) and gates_taken(tab).is_empty() and is_braking(tab)
}

test "with no other finger down, a tap tows once and mutes once" {
  set_time_limit(120s)
  tab = after_both_gates()
  tap(tab, "Tow")
  wait(1s)
  expect tally(tab) == "3, par 2"
  for (name, next) in [("Unmute", "Mute"), ("Mute", "Unmute")] {
    tap(tab, name)
    wait(1s)
    expect tab.is_visible(next)
  }
}

test "a finger that slides from Tow onto the garage tows nothing" {
  set_time_limit(120s)
  tab = after_both_gates()
  hold_brake(tab)
  put_finger_on(tab, "Tow")
  tab.finger_move(css(".stage"), 400.0, 250.0)
  tab.finger_up()
  wait(1s)
  expect tally(tab) == "2, par 2" and is_braking(tab)
}

// This finds them on the page, so that one that's added later is tried too.
fn header_buttons(tab: BrowserTab) -> List<Text> {
  var found = List<Text>()
  for group in [".picker", ".tools"] {
    for place in 1..=tab.count(css("{group} > button")) {
      found.push(css("{group} > button:nth-child({place})"))
    }
  }

  expect found.size == tab.count(css("main > header button")) and found.size >= 16
  found
}

// All that a button in the header can change.
fn state(tab: BrowserTab) -> List<Text> {
  tab.texts(css(".remark, dialog h2, .picker [aria-current=true], .held"))
    + ["{tab.stored(:local, "muted") else ""}", "{tab.count(role(:dialog))}"]
}

// Has the attendant say something that this button wouldn't.
fn set_remark(tab: BrowserTab, button: Str) {
  tab.press(if tab.name_of(button) == "Tow" { "h" } else { "t" })
}

fn prepare(tab: BrowserTab, button: Str) {
  if tab.is_visible(role(:dialog)) { tab.press("escape") }
  if tab.stored(:local, "muted") != some("true") { tab.press("m") }
  tab.click("1. Visitor Parking")
  set_remark(tab, button)
}

test "a tap on any button in the header does what one click does, and the pad is as a key would be" {
  set_time_limit(240s)
  is_holding = each(false, true)
  tab = open_on_phone(390, 800)
  for button in header_buttons(tab) {
    prepare(tab, button)
    if is_holding { tab.key_down("space") }
    before = state(tab)
    tab.click(button)
    clicked = state(tab)
    if is_holding { tab.key_up("space") }
    let_go = state(tab)
    expect clicked != before

    prepare(tab, button)
    if is_holding { hold_brake(tab) }
    tap(tab, button)
    expect state(tab) == clicked
    if is_holding { tab.finger_up(finger: thumb) }
    wait(400ms)
    expect state(tab) == let_go
  }
}

type Slip = just_off | off_and_back | interrupted

test "a touch that slides off any button in the header, or is interrupted, presses nothing" {
  set_time_limit(240s)
  (slip, is_holding) = (each(Slip.all), each(false, true))
  tab = open_on_phone(390, 800)

  for button in header_buttons(tab) {
    set_remark(tab, button)
    before = state(tab)
    if is_holding { hold_brake(tab) }
    put_finger_on(tab, button)
    if slip != :interrupted {
      tab.finger_move(button, 16.0, tab.bounding_box(button).height + 4.0)
    }

    if slip == :off_and_back { tab.finger_move(button, 16.0, 16.0) }
    if slip == :interrupted { tab.cancel_touch() } else { tab.finger_up() }
    if is_holding and slip != :interrupted { tab.finger_up(finger: thumb) }
    expect state(tab) == before
  }
}

test "a touch that scrolls the page from a button presses nothing, even after a mouse has" {
  set_time_limit(120s)
  tab = open_on_phone(390, 640)
  if each(false, true) {
    tab.click("Night shift")
    tab.press("escape")
  }

  before = state(tab)
  top = tab.bounding_box("Night shift").y
  tab.finger_down("Night shift", 16.0, 34.0)
  tab.finger_move("Night shift", 16.0, 2.0)
  tab.finger_up()
  expect tab.bounding_box("Night shift").y < top and state(tab) == before
}

test "a mouse that's let go off a button presses nothing, and the keyboard presses it once" {
  set_time_limit(120s)
  tab = open_on_phone(390, 800)
  tab.point_at("Unmute", 16.0, 16.0)
  tab.pointer_down()
  tab.point_at(css(".stage"), 400.0, 250.0)
  tab.pointer_up()
  expect tab.is_visible("Unmute")
  tab.press_in("Unmute", "enter")
  expect tab.is_visible("Mute")
}
