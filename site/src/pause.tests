import test_tabs { BrowserTab, css, role, wait }
import ./helpers { drawn_as, hold, open_game, position }

with test_tabs

test "a ship that's coasting toward the ceiling waits while the regulations are read" {
  set_time_limit(120s)
  tab = open_game()
  hold(tab, "up", 1s)
  tab.click("Help")
  paused_at = position(tab)
  expect tab.texts(css(".speed, .scrapes")) == ["9.7 m/s", "0"]
  wait(10s)
  expect tab.texts(css(".speed, .scrapes")) == ["9.7 m/s", "0"] and position(tab) == paused_at
}

// All that shows of a visit.
fn reading(tab: BrowserTab) -> List<Text> {
  [drawn_as(tab, ".ship")] + tab.texts(css(".ticket, .remark"))
}

// Nothing may change for as long as the dialog is open.
fn pause_for(tab: BrowserTab, time: Duration) {
  before = reading(tab)
  tab.click("Help")
  wait(time)
  expect tab.is_visible(role(:dialog)) and reading(tab) == before
  tab.press("escape")
}

type Key = up | left | down | right | space | v
type Milliseconds = Int where 0 <= it < 600
type Frames = Int where 0 <= it <= 20

// A key is held for a while, and the game is paused partway through that.
data Leg { held: Key, before: Milliseconds, pause: Frames, after: Milliseconds }
type Trip = List<Leg> where it.size <= 4

// The pauses last for whole frames, so that both flights read the keys at the same moments.
fn readings(trip: Trip, has_pauses: Bool) -> List<List<Text>> {
  tab = open_game()
  var seen = List<List<Text>>()
  for leg in trip {
    hold(tab, leg.held.name, leg.before * 1ms)
    if has_pauses { pause_for(tab, leg.pause * 50ms) }
    if leg.held == :v { wait(leg.after * 1ms) } else { hold(tab, leg.held.name, leg.after * 1ms) }
    seen.push(reading(tab))
  }

  tab.close()
  seen
}

test "the same controls for the same flying time give the same visit, with pauses or without" (
  trip: Trip,
) {
  set_time_limit(120s)
  expect readings(trip, true) == readings(trip, false)
}

test "no time is gained or lost over many pauses that begin and end between frames" {
  set_time_limit(120s)
  (flying, paused) = each((10ms, 40ms), (40ms, 10ms), (25ms, 135ms))
  steady = open_game()
  steady.press("v")
  wait(flying * 20)
  expected = reading(steady)
  steady.close()

  tab = open_game()
  tab.press("v")
  for _ in 0..20 {
    pause_for(tab, paused)
    wait(flying)
  }

  expect reading(tab) == expected
}
