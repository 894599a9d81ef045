import random
import test_tabs { BrowserTab, becomes_true, css, role, wait }
import ./helpers/page { creep_into_first_bay, drawn_as, gates_taken, hold, open_game, position }

with test_tabs

test "a ship that's coasting toward the ceiling waits while the regulations are read" {
  set_time_limit(120s)
  tab = open_game()
  hold(tab, "up", 1s)
  tab.click("Help")
  paused_at = position(tab)
  expect tab.texts(css(".speed, .scrapes")) == ["9.7 m/s", "0"]
  wait(10s)
  expect tab.texts(css(".speed, .scrapes")) == ["9.7 m/s", "0"] and position(tab) == paused_at
}

test "after the regulations, the ship hits the ceiling as it would have, unless it's braked" {
  set_time_limit(120s)
  unpaused = open_game()
  hold(unpaused, "up", 1s)
  wait(5s)
  resting_at = position(unpaused)
  unpaused.close()

  tab = open_game()
  hold(tab, "up", 1s)
  pause_for(tab, 10s)
  if each(false, true) {
    hold(tab, "space", 5s)
    expect tab.texts(css(".speed, .scrapes")) == ["0.0 m/s", "0"]
  } else {
    wait(5s)
    expect tab.texts(css(".speed, .scrapes")) == ["0.0 m/s", "1"] and position(tab) == resting_at
  }
}

test "time in the regulations doesn't count toward the second of stillness" {
  set_time_limit(120s)
  tab = open_game()
  creep_into_first_bay(tab)
  tab.key_down("space")
  expect becomes_true(1s, () => tab.is_visible("Hold it there…"))
  wait(500ms)
  pause_for(tab, 10s)
  wait(400ms)
  expect not tab.is_visible("Next garage") and tab.stored(:local, "progress") is none
  wait(100ms)
  expect tab.is_visible("Next garage") and tab.stored(:local, "progress") is not none
}

test "the valet waits for the list of nights, and then carries on" {
  set_time_limit(120s)
  tab = open_game()
  tab.press("v")
  wait(1s)
  pause_for(tab, 30s, "Night shift")
  expect tab.is_visible("None yet")
  expect becomes_true(20s, () => tab.is_visible("Valet parked"))
  expect gates_taken(tab) == "AB" and tab.count(css(".earned, .won")) == 0
  expect tab.stored(:local, "progress") is none
}

test "no key reaches the game from a dialog, wherever Tab has left the focus" {
  set_time_limit(120s)
  tab = open_game()
  tab.press("v")
  wait(1s)
  tab.click(each("Help", "Night shift", "Workshop"))

  // Measuring moves this test to Chromium, where Tab can go past a dialog's last control.
  expect tab.bounding_box(role(:dialog)).height > 0.0
  before = tab.screen()
  for _ in 0..4 {
    for key in ["backspace", "r", "h", "m", "?", "left"] { tab.press(key) }
    expect tab.screen() == before
    tab.press("tab")
  }
}

// All that shows of a visit.
fn reading(tab: BrowserTab) -> List<Text> {
  [drawn_as(tab, ".ship")] + tab.texts(css(".ticket, .remark"))
}

// Nothing may change for as long as the dialog is open.
fn pause_for(tab: BrowserTab, time: Duration, button: Str = "Help") {
  before = reading(tab)
  tab.click(button)
  wait(time)
  expect tab.is_visible(role(:dialog)) and reading(tab) == before
  tab.press("escape")
}

type Key = up | left | down | right | space | v

// A key is held for a while, and the game is paused partway through that.
data Leg { held: Key, before: Duration, button: Text, pause: Duration, after: Duration }

// The pauses last for whole frames, so that a flight without them reads the keys at the same times.
fn random_trip(seed: Int) -> List<Leg> {
  var rng = random.new(seed)
  rng.sample(Key.all, Key.all.size).map(held => Leg {
    held,
    before: rng.below(600) * 1ms,
    button: if rng.chance(0.5) { "Help" } else { "Night shift" },
    pause: rng.below(21) * 50ms,
    after: rng.below(600) * 1ms,
  })
}

fn readings(trip: [Leg], has_pauses: Bool) -> List<List<Text>> {
  tab = open_game()
  var seen = List<List<Text>>()
  for leg in trip {
    hold(tab, leg.held.name, leg.before)
    if has_pauses { pause_for(tab, leg.pause, leg.button) }
    if leg.held == :v { wait(leg.after) } else { hold(tab, leg.held.name, leg.after) }
    seen.push(reading(tab))
  }

  tab.close()
  seen
}

test "the same controls for the same flying time give the same visit, with pauses or without" {
  set_time_limit(120s)
  trip = random_trip(each(0..8))
  expect readings(trip, true) == readings(trip, false)
}

test "no time is gained or lost over many pauses that begin and end between frames" {
  set_time_limit(120s)
  (flying, paused) = each((10ms, 40ms), (40ms, 10ms), (25ms, 135ms))
  steady = open_game()
  steady.press("v")
  wait(flying * 20)
  expected = reading(steady)
  steady.close()

  tab = open_game()
  tab.press("v")
  for _ in 0..20 {
    pause_for(tab, paused)
    wait(flying)
  }

  expect reading(tab) == expected
}
