import test_tabs { BrowserTab, css, wait }
import ../helpers/page {
  changes_taken, creep_into_first_bay, gates_taken, hold, hold_until, open_game,
  park_in_first_garage, position, remark, stop, take_gates, tally,
}

with test_tabs

// These are above, left, right and below.
fn clearances(tab: BrowserTab) -> List<Text> { tab.texts(css(".gap b")) }

test "a new ticket compares the ship with its bay" {
  tab = open_game()
  expect tab.texts(css(".ours")) == ["medium", "as built", "up"]
  expect tab.texts(css(".wanted")) == ["large", "mirrored", "up"]
  expect tab.texts(css("tr.wrong th")) == ["Size", "Fin"]

  // The ship is 6.4 m by 4.4 m, and the bay is 14.8 m by 10.8 m.
  expect clearances(tab) == ["3.20 m", "4.20 m", "4.20 m", "3.20 m"]
  expect tab.is_visible("if centered") and tab.is_visible("None yet")
  expect tab.is_visible("Wrong shape for this bay")
}

test "a ship that's too big has less than no clearance" {
  tab = open_game()
  tab.click("3. Parallel Parking")

  // This bay stands on end, 2.7 m wide and 3.7 m high.
  expect clearances(tab) == ["−0.35 m", "−1.85 m", "−1.85 m", "−0.35 m"]
  expect tab.texts(css(".wanted")) == ["small", "mirrored", "left"]
}

test "the ticket lists the gates in order, and strikes out one that's undone" {
  set_time_limit(120s)
  tab = open_game()
  take_gates(tab, "right", count: 2)
  expect tab.texts(css(".ours")) == ["large", "mirrored", "up"]
  take_gates(tab, "left")
  expect gates_taken(tab) == "ABB"
  expect changes_taken(tab) == ["mirror", "grow", "shrink"]
  expect tab.texts(css(".undone .what")) == ["grow", "shrink"]
  expect tally(tab) == "3, par 2"
}

test "over the bay, the clearances follow the ship" {
  set_time_limit(120s)
  tab = open_game()
  hold_until(tab, "right", () => position(tab).0 < 19.0)
  stop(tab)
  expect tab.is_visible("right now")

  // Dead center is (14 m, 37 m), with a meter to spare all round.
  (x, y) = position(tab)
  expected = [1.0 + (y - 37.0), 1.0 + (x - 14.0), 1.0 - (x - 14.0), 1.0 - (y - 37.0)]
  for i, text in clearances(tab) {
    shown = text.replace("−", "-").replace(" m", "").to_float() else panic("not a length")
    expect -0.0001 <= expected[i] - shown < 0.0101
  }

  expect tab.texts(css(".gap.wrong small")) == ["Right"] and tab.is_visible("Over the line")
}

test "the ticket shows the speed, and counts a scrape" {
  tab = open_game()
  tab.key_down("right")
  wait(4s)

  // Thrust and drag balance at 66,000 steps a second, and a medium ship has 5,000 to the meter.
  expect tab.texts(css(".speed")) == ["13.2 m/s"] and tab.texts(css(".scrapes")) == ["0"]
  tab.key_up("right")
  stop(tab)
  hold(tab, "up", 3s)
  expect tab.texts(css(".scrapes")) == ["1"]
}

test "a ship in its bay is counted as still just when the ticket reads 0.5 m/s or less" {
  set_time_limit(120s)
  tab = open_game()
  creep_into_first_bay(tab)
  stop(tab)
  tab.set_frame_rate(120)
  hold(tab, "right", 150ms)
  var remarks = Map<Text, Set<Text>>()
  for _ in 0..60 {
    wait(9ms)
    remarks.get_or_insert(tab.texts(css(".speed"))[0], Set()).add(remark(tab))
  }

  expect remarks["0.6 m/s"].keys() == ["You're in. Now thrusters off, and come to a stop."]
  expect remarks["0.5 m/s"].keys() == ["Hold it there…"]
}

test "a tidy park earns every stamp" {
  set_time_limit(120s)
  tab = open_game()
  expect tab.count(css(".earned")) == 0
  park_in_first_garage(tab)
  expect tab.count(css(".earned")) == 3 and tab.is_visible("It fits")
}

test "a detour and a scrape each cost their stamp" {
  set_time_limit(120s)
  tab = open_game()
  take_gates(tab, "right")
  hold_until(tab, "left", () => tab.texts(css(".scrapes")) == ["1"])
  hold_until(tab, "right", () => gates_taken(tab).size == 3)
  park_in_first_garage(tab)
  expect tab.texts(css(".earned")) == ["Well centered (earned)"]
}
