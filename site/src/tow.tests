import test_tabs { BrowserTab, becomes_true, css, role, wait }
import ./helpers/layouts { at, two_rooms, with_short_approach }
import ./helpers/page {
  gates_taken, hold, hold_until, open_draft, open_game, park_in_first_garage, position, remark,
  stop, take_gates,
}
import ./rules/layout { Layout }
import ./rules/pose { Pose }

with test_tabs

const no_gate = "No tow. There's no gate on your ticket to take back."

fn struck_out(tab: BrowserTab) -> List<Text> { tab.texts(css(".log .undone b")) }
fn shape(tab: BrowserTab) -> Text { tab.texts(css(".comparison .ours")).join(", ") }
fn ticket(tab: BrowserTab) -> List<Text> { tab.texts(css(".ticket")) }

// Creeps until the ship has got far enough, and stops there.
fn creep(tab: BrowserTab, key: Str, is_there: fn((F64, F64)) -> Bool) {
  tab.key_down("space")
  hold_until(tab, key, () => is_there(position(tab)))
  wait(600ms)
  tab.key_up("space")
}

test "a tow takes back gate A, and lines the ship up for another go" {
  set_time_limit(120s)
  tab = open_game()
  take_gates(tab, "right")
  tab.press("t")
  wait(1s)
  expect shape(tab) == "medium, as built, up" and position(tab) == (73.8, 12.0)
  expect tab.texts(css(".tally, .speed, .scrapes")) == ["2, par 2", "0.0 m/s", "0"]
  expect struck_out(tab) == ["A", "A"]
  expect remark(tab) == "Towed back through A. No charge, but it goes on your ticket."

  take_gates(tab, "right")
  expect gates_taken(tab) == "AAA" and struck_out(tab).size == 2
  expect remark(tab).starts_with("Mirrored, controls and all.")
}

test "T tows once however long it's held, and each tow takes back the gate before" {
  set_time_limit(120s)
  tab = open_game()
  take_gates(tab, "right", count: 2)
  tab.key_down("t")
  for _ in 0..20 {
    wait(100ms)
    tab.key_repeat("t")
  }

  tab.key_up("t")
  expect shape(tab) == "medium, mirrored, up" and position(tab) == (46.2, 36.0)
  tab.click("Tow")
  expect shape(tab) == "medium, as built, up" and position(tab) == (73.8, 12.0)
  expect struck_out(tab) == ["A", "B", "B", "A"] and tab.is_focused(css("main"))

  before = ticket(tab)
  tab.click("Tow")
  wait(1s)
  expect ticket(tab) == before and position(tab) == (73.8, 12.0) and remark(tab) == no_gate
}

test "a tow passes over a gate that the ship has flown back through" {
  set_time_limit(120s)
  tab = open_game()
  take_gates(tab, "right", count: 2)
  take_gates(tab, "left")
  tab.press("t")
  expect position(tab) == (73.8, 12.0) and struck_out(tab) == ["A", "B", "B", "A"]

  tab.press("r")
  expect remark(tab).starts_with("Your bay is downstairs.")
  take_gates(tab, "right")
  take_gates(tab, "left")
  (before, refused_at) = (ticket(tab), position(tab))
  tab.press("t")
  expect ticket(tab) == before and position(tab) == refused_at and remark(tab) == no_gate
  wait(500ms)
  expect position(tab).0 < refused_at.0 - 1.0 and remark(tab) == no_gate
}

test "a gate that was taken twice is taken back a turn at a time" {
  set_time_limit(120s)
  tab = open_game()
  tab.click("4. Order of Business")
  hold_until(tab, "right", () => position(tab).0 > 19.0)
  creep(tab, "right", it => it.0 > 22.0)
  hold_until(tab, "down", () => position(tab).1 > 32.0)
  creep(tab, "down", it => it.1 > 35.8)
  take_gates(tab, "left")

  // The ship has turned, so now ← goes up the screen, and ↓ goes left.
  hold_until(tab, "left", () => position(tab).1 < 40.0)
  creep(tab, "left", it => it.1 < 36.2)
  take_gates(tab, "down")
  expect shape(tab) == "medium, as built, down"
  tab.press("t")
  expect shape(tab) == "medium, as built, right" and position(tab) == (5.2, 36.0)
  tab.press("t")
  expect shape(tab) == "medium, as built, up" and position(tab) == (6.2, 36.0)
}

test "a tow goes to the mouth that the ship went in by, at the size that it was then" {
  set_time_limit(120s)
  tab = open_game()
  tab.click("4. Order of Business")
  hold_until(tab, "right", () => position(tab).0 > 50.0)
  creep(tab, "right", it => it.0 > 53.8)
  take_gates(tab, "up")
  hold_until(tab, "up", () => position(tab).1 < 14.0)
  creep(tab, "up", it => it.1 < 11.2)
  take_gates(tab, "right")
  expect shape(tab) == "small, mirrored, up"
  tab.press("t")
  expect shape(tab) == "small, as built, up" and position(tab) == (75.4, 11.0)
  tab.press("t")
  expect shape(tab) == "medium, as built, up" and position(tab) == (54.0, 5.2)
}

test "a tow counts against par and keeps a scrape, and a parked ship isn't towed" {
  set_time_limit(120s)
  has_scraped = each(false, true)
  tab = open_game()
  take_gates(tab, "right")
  if has_scraped {
    hold(tab, "right", 1s)
    hold_until(tab, "up", () => tab.texts(css(".scrapes")) == ["1"])
  }

  tab.press("t")
  park_in_first_garage(tab)
  expect tab.texts(css(".tally, .scrapes")) == ["4, par 2", if has_scraped { "1" } else { "0" }]
  expect tab.texts(css(".banner .won")).join(", ")
    == if has_scraped { "Well centered" } else { "No scrapes, Well centered" }

  (before, parked_at) = (ticket(tab), position(tab))
  tab.press("t")
  wait(1s)
  expect ticket(tab) == before and position(tab) == parked_at and tab.is_visible("Next garage")
  expect remark(tab) == "No tow. You're parked, and I don't tow from a proper bay."
}

test "a tow takes the ship back from the valet, and the visit still earns nothing" {
  set_time_limit(120s)
  tab = open_game()
  tab.press("v")
  expect becomes_true(20s, () => gates_taken(tab).size == 1)
  tab.press("t")
  wait(3s)
  expect position(tab) == (73.8, 12.0) and remark(tab).starts_with("Towed back through A.")
  park_in_first_garage(tab)
  expect tab.is_visible("Valet parked") and tab.count(css(".earned, .won, .lit")) == 0
  expect tab.stored(:local, "progress") is none
}

test "with no gate to take back, the valet flies on and a hint's circle stays" {
  set_time_limit(120s)
  tab = open_game()
  tab.press("v")
  tab.press("h")
  tab.press("t")
  wait(1s)
  expect remark(tab) == no_gate and tab.count(css(".hinted")) == 1
  expect becomes_true(20s, () => gates_taken(tab).size == 1)
  expect remark(tab).starts_with("Watch closely.")
}

fn play(layout: Layout, shape: Pose) -> BrowserTab {
  tab = open_draft(Layout { ..layout, shape })
  tab.click("Play")
  tab
}

fn take_a_and_then_b_backward(tab: BrowserTab) {
  take_gates(tab, "right")
  hold_until(tab, "right", () => position(tab).0 < 60.0)
  stop(tab)
  hold_until(tab, "down", () => position(tab).1 > 33.0)
  stop(tab)
  take_gates(tab, "right")
}

test "in a home-made garage, a tow clears the hint, and a T in the title tows nothing" {
  set_time_limit(120s)
  tab = play(two_rooms(), Pose { bulk: :small })
  take_a_and_then_b_backward(tab)
  tab.press("h")
  expect shape(tab) == "small, mirrored, up" and tab.count(css(".hinted")) == 1
  tab.press("t")
  expect tab.count(css(".hinted")) == 0 and remark(tab).starts_with("Towed back through B.")
  expect shape(tab) == "medium, mirrored, up" and position(tab) == (46.2, 36.0)
  tab.press("h")
  expect remark(tab).starts_with("Try gate B, marked “shrink”.")

  before = ticket(tab)
  tab.click("Workshop")
  tab.press_in("Title", "t")
  tab.press_in("Title", "shift+t")
  tab.click("Close")
  expect ticket(tab) == before and position(tab) == (46.2, 36.0)
}

test "T does nothing while the game is paused" {
  set_time_limit(120s)
  tab = open_game()
  take_gates(tab, "right")
  tab.click(each("Help", "Night shift", "Workshop"))
  tab.press("t")
  tab.press("escape")
  expect gates_taken(tab).size == 1
  tab.press("t")
  expect gates_taken(tab).size == 2
}

test "where a wall has the spot, the ship is set down short of it, and can go on" {
  set_time_limit(120s)
  tab = play(Layout { ..with_short_approach(), entrance: at(34, 20) }, Pose { is_mirrored: true })
  creep(tab, "right", it => it.0 > 34.3)
  creep(tab, "up", it => it.1 < 12.2)
  take_gates(tab, "right")
  tab.press("t")
  expect position(tab) == (34.3, 12.0) and tab.texts(css(".scrapes")) == ["0"]
  take_gates(tab, "right")
  expect shape(tab) == "medium, mirrored, up"
}

test "the regulations explain the tow, and list its key" {
  tab = open_game()
  tab.click("Help")
  expect tab.has_text(
    role(:dialog),
    "takes back the latest gate on your ticket that isn't struck out",
  )
  expect tab.has_text(role(:dialog), "both lines count against par")
  expect tab.texts(css("dialog kbd.shortcut")).has("T")
}

test "a remark on a tow gives way when the ship reaches its bay" {
  set_time_limit(120s)
  tab = play(two_rooms(), Pose { is_mirrored: true })
  take_a_and_then_b_backward(tab)
  tab.press("t")
  hold_until(tab, "left", () => position(tab).0 > 58.0)
  stop(tab)
  expect remark(tab).starts_with("Towed back through B.")
  creep(tab, "up", it => it.1 < 29.0)
  expect remark(tab).starts_with("Ease it inside the line.")
}
