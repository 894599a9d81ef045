import test_tabs { becomes_true, css, wait }
import ./helpers/page {
  changes_taken, creep_into_first_bay, drawn_as, gates_taken, hold, open_game, open_new_night,
  park_in_first_garage, position, remark, take_gates, tally,
}
import ./rules/night_shift

with test_tabs

test "parking is remembered, and the next visit starts at the next garage" {
  set_time_limit(120s)
  tab = open_game()
  tab.press("enter")
  expect tab.texts(css("h2")) == ["Visitor Parking"] and not tab.is_visible("Next garage")

  park_in_first_garage(tab)
  expect remark(tab).contains("That's parked.") and tab.is_visible("Next garage")
  expect tab.texts(css(".banner .won")) == ["No detours", "No scrapes", "Well centered"]
  tab.press("enter")
  tab.press("enter")
  expect tab.texts(css("h2")) == ["Compacts Only"] and tab.is_visible("None yet")

  tab.reload()
  expect tab.texts(css("h2")) == ["Compacts Only"]
  expect tab.is_visible("1. Visitor Parking, parked with 3 stamps")
  expect tab.count(css(".lit")) == 3
}

test "the first garage can be parked just as README.md says, by a player who's slow or quick" {
  set_time_limit(120s)
  reaction = each(0ms, 400ms)
  tab = open_game()
  tab.key_down("right")
  expect becomes_true(20s, () => gates_taken(tab) == "AB")
  wait(reaction)
  tab.key_down("space")
  expect becomes_true(30s, () => remark(tab).starts_with("You're in."))
  wait(reaction)
  tab.key_up("right")
  expect becomes_true(3s, () => tab.is_visible("Parked"))
  expect remark(tab) == "That's parked. Welcome to Earth. Two hours maximum."
  expect tally(tab) == "2, par 2" and tab.texts(css(".banner .won")) == ["No detours", "No scrapes"]
  tab.key_up("space")
  tab.press("enter")
  expect tab.texts(css("h2")) == ["Compacts Only"]
}

test "restarting partway through a gate puts everything back" {
  set_time_limit(120s)
  tab = open_game()
  take_gates(tab, "right")
  expect remark(tab).contains("Your left is now your right.")
  tab.press("r")
  wait(1s)
  expect drawn_as(tab, ".ship") == "translate(240 120) rotate(0) scale(2 2)"
  expect tab.is_visible("None yet") and tab.count(css(".emerging")) == 0
  expect remark(tab).contains("Your bay is downstairs.")
}

test "Backspace restarts, once however long it's held" {
  set_time_limit(120s)
  tab = open_game()
  take_gates(tab, "right")
  tab.key_down("backspace")
  expect position(tab) == (24.0, 12.0) and tab.is_visible("None yet")
  hold(tab, "right", 1s)
  tab.key_repeat("backspace")
  expect position(tab).0 > 26.0
}

test "after a click on a button, Space is the brake and doesn't press it again" {
  tab = open_game()
  tab.click("2. Compacts Only")
  hold(tab, "right", 1s)
  tab.click("Restart")
  expect position(tab) == (22.0, 26.0) and tab.is_focused(css("main"))
  hold(tab, "right", 1s)
  tab.press("space")
  expect position(tab).0 > 24.0
}

test "a button that's reached by the keyboard is pressed by Space" {
  tab = open_game()
  tab.press_in("3. Parallel Parking", "space")
  expect tab.texts(css("h2")) == ["Parallel Parking"]
}

test "saved progress that can't be read starts the game afresh" {
  tab = open_game()
  tab.store(:local, "progress", "\{\"parkings\": 7}")
  tab.reload()
  expect tab.texts(css("h2")) == ["Visitor Parking"]
}

test "a hint circles one mouth, until the next gate is taken" {
  set_time_limit(120s)
  tab = open_game()
  tab.click("5. Return Ticket")
  tab.press("h")
  expect tab.texts(css(".hinted .change")) == ["shrink"]
  expect remark(tab).contains("Try gate A, marked “shrink”.")

  // This is the wrong way, so the next hint is to go back.
  take_gates(tab, "right")
  expect tab.count(css(".hinted")) == 0 and changes_taken(tab) == ["grow"]
  tab.click("Hint")
  expect tab.texts(css(".hinted .change")) == ["shrink"]
}

test "the hint follows the ship forward, and back again" {
  set_time_limit(120s)
  tab = open_game()
  take_gates(tab, "right", count: 2)
  tab.press("h")
  expect remark(tab).contains("No more gates.") and tab.count(css(".hinted")) == 0
  take_gates(tab, "left")
  tab.press("h")
  expect remark(tab).contains("Try gate B, marked “grow”.")
  expect drawn_as(tab, ".hinted > g:first-child") == "translate(420 360) rotate(90)"
}

test "on the night shift, each hint circles the mouth that the valet then takes" {
  set_time_limit(120s)
  tab = open_game()
  open_new_night(tab)
  tab.press("v")
  for index, gate in night_shift.level(1).bay.route {
    tab.press("h")
    at = gate.entry.at.times(10)
    expect drawn_as(tab, ".hinted > g:first-child").starts_with("translate({at.x} {at.y})")
    expect becomes_true(30s, () => gates_taken(tab).size > index)
  }
}

test "the valet parks, but earns nothing" {
  set_time_limit(120s)
  tab = open_game()
  tab.click("Valet")
  tab.click("Valet")
  wait(20s)
  expect remark(tab).contains("That's how it's done.")
  expect changes_taken(tab) == ["mirror", "grow"]
  expect tab.count(css(".earned, .won")) == 0 and tab.is_visible("1. Visitor Parking")
}

test "any control takes the ship back from the valet" {
  tab = open_game()
  tab.press("v")
  wait(2s)
  hold(tab, "space", 1s)
  stopped_at = position(tab)
  wait(2s)
  expect stopped_at.0 > 35.0 and position(tab) == stopped_at
}

test "a tap of the brake between two frames takes the ship back from the valet" {
  tab = open_game()
  tab.press("v")
  wait(1s)
  tab.press("space")
  wait(6s)
  expect tab.is_visible("None yet") and tab.texts(css(".speed")) == ["0.0 m/s"]
}

type Touch = tap_key | tap_pad | hold_two_keys

test "however a control is touched, the valet lets go" {
  (key, opposite, button) = each(
    ("up", "down", "Up thruster"),
    ("left", "right", "Left thruster"),
    ("s", "w", "Down thruster"),
    ("d", "a", "Right thruster"),
    ("space", "left", "Brake"),
  )
  tab = open_game()
  tab.press("v")
  wait(200ms)
  expect remark(tab).contains("Watch closely.")
  match each(Touch.all) {
    :tap_key => tab.press(key)
    :tap_pad => tab.click(button)
    :hold_two_keys => {
      tab.key_down(key)
      tab.key_down(opposite)
    }
  }

  wait(200ms)
  expect remark(tab).contains("Your bay is downstairs.")
}

test "choosing another garage sends the valet away" {
  tab = open_game()
  tab.press("v")
  wait(1s)
  tab.click("2. Compacts Only")
  wait(1s)
  expect position(tab) == (22.0, 26.0)
}

test "the moon gives one new night after another, and skips those that are done" {
  set_time_limit(120s)
  tab = open_game()
  tab.store(:local, "progress", `{"parkings": [{"level": 9, "stamps": []}]}`)
  open_new_night(tab)
  expect tab.texts(css("h2")) == ["Night Shift 1"] and tab.count(css(".mouth")) == 8
  open_new_night(tab)
  expect tab.texts(css("h2")) == ["Night Shift 3"]
}

test "stamps can be earned again after the valet has had a turn" {
  set_time_limit(120s)
  tab = open_game()
  tab.press("v")
  wait(1s)
  tab.press("r")
  park_in_first_garage(tab)
  expect tab.count(css(".earned")) == 3
}

test "a visit that the valet began earns nothing, though the player parks it" {
  set_time_limit(120s)
  tab = open_game()
  tab.press("v")
  wait(1s)
  park_in_first_garage(tab)
  expect tab.is_visible("Valet parked") and tab.count(css(".earned, .won, .lit")) == 0
  expect tab.stored(:local, "progress") is none
}

test "parking keeps what another tab saved during the flight, heard of or not" {
  set_time_limit(120s)
  tab = open_game()
  creep_into_first_bay(tab)
  theirs = `{"parkings": [{"level": 1, "stamps": ["direct"]}]}`
  tab.store(:local, "progress", theirs, is_heard: each(true, false))
  hold(tab, "space", 2s)
  tab.reload()
  expect tab.is_visible("1. Visitor Parking, parked with 3 stamps")
  expect tab.is_visible("2. Compacts Only, parked with 1 stamp")
}
