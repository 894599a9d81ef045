import test_tabs { becomes_true, css, open_tab, role, wait }
import ./helpers/page {
  FakeSpeaker, changes_taken, drawn_as, hold, hold_until, open_game, park_in_first_garage, position,
}

with test_tabs

test "the first garage is drawn with its gates, its bay and the ship" {
  tab = open_game()
  expect tab.texts(css(".mouth .letter")) == ["A", "B", "A", "B"]
  expect tab.texts(css(".mouth .change")) == ["mirror", "grow", "mirror", "shrink"]
  expect tab.attribute(css(".ship"), "transform") == "translate(240 120) rotate(0) scale(2 2)"

  // The bay is large and mirrored, round (14 m, 37 m), so the fin's slot is at its top right.
  fin_slot = css(".stage .slots rect:nth-child(3)")
  expect ["x", "y", "width", "height"].map(name => tab.attribute(fin_slot, name) else "")
    == ["170", "316", "44", "72"]
}

test "the arrows and the letters both fly the ship" {
  (key, x, y) = each(
    ("up", 0, -1),
    ("left", -1, 0),
    ("down", 0, 1),
    ("right", 1, 0),
    ("w", 0, -1),
    ("a", -1, 0),
    ("s", 0, 1),
    ("d", 1, 0),
  )
  tab = open_game()
  hold(tab, key, 700ms)
  (at_x, at_y) = position(tab)
  expect ((at_x - 24.0) / 2.0).round() == F64(x) and ((at_y - 12.0) / 2.0).round() == F64(y)
}

test "a ship in a gate shows at both mouths, and comes out with mirrored controls" {
  set_time_limit(120s)
  tab = open_game()
  hold_until(tab, "right", () => position(tab).0 > 75.5)
  expect drawn_as(tab, ".emerging").ends_with(" 360) rotate(0) scale(-2 2)")
  hold_until(tab, "right", () => position(tab).1 == 36.0 and position(tab).0 < 65.0)
  expect tab.count(css(".emerging")) == 0
  expect drawn_as(tab, ".ship").ends_with("scale(-2 2)")

  hold_until(tab, "left", () => position(tab).1 == 12.0)
  expect drawn_as(tab, ".ship").ends_with("scale(2 2)")
}

test "letting go of one of two keys for the same thruster keeps it firing" {
  tab = open_game()
  tab.key_down("right")
  hold(tab, "d", 100ms)
  wait(2s)
  expect position(tab).0 > 35.0
}

test "a key that's held when the window loses the focus is let go" {
  tab = open_game()
  tab.key_down("right")
  wait(200ms)
  tab.hide()
  tab.show()
  wait(3s)
  expect position(tab).0 < 27.0
}

test "the browser's own shortcuts don't fire a thruster, or leave one firing" {
  tab = open_game()
  tab.key_down("right")
  expect tab.count(css(".held")) == 1
  tab.press("meta+s")
  expect tab.count(css(".held")) == 0
}

test "a parked ship stays where it is" {
  set_time_limit(120s)
  tab = open_game()
  park_in_first_garage(tab)
  expect tab.count(css(".stage.inside")) == 1
  parked_at = position(tab)
  hold(tab, "up", 1s)
  expect position(tab) == parked_at
}

test "opening the regulations lets go of the keys, and closing them gives the keys back" {
  tab = open_game()
  tab.key_down("right")
  wait(200ms)
  tab.click("Help")
  expect tab.is_visible(role(:dialog))
  tab.key_up("right")
  wait(2s)
  tab.click("Understood")
  expect position(tab).0 < 26.0 and not tab.is_visible(role(:dialog))
  hold(tab, "left", 1s)
  expect position(tab).0 < 23.0
}

test "a glancing blow at 13 m/s is no scrape, and the regulations say so" {
  set_time_limit(120s)
  tab = open_game()
  tab.key_down("right")
  wait(1s)
  hold(tab, "up", 750ms)

  // The ceiling stops the ship's center at 4.2 m, and it then drifts back down.
  expect becomes_true(2s, () => position(tab).1 < 4.3)
  highest = position(tab).1
  wait(300ms)
  expect position(tab).1 > highest
  expect tab.texts(css(".speed"))[0].starts_with("13.") and tab.texts(css(".scrapes")) == ["0"]

  tab.click("Help")
  expect tab.has_text(role(:dialog), "Hit nothing while moving toward it at more than 3 m/s.")
  expect tab.has_text(role(:dialog), "Speed along a wall doesn't count.")
}

test "on a phone that's on its side, the regulations open at their heading" {
  set_time_limit(120s)
  tab = open_game()
  tab.resize(844, 390)
  tab.click("Help")
  wait(1s)
  expect tab.bounding_box(css("dialog h2")).y >= tab.bounding_box(role(:dialog)).y
}

test "the keyboard alone opens and closes the regulations" {
  tab = open_game()
  tab.press("?")
  expect tab.is_visible(role(:dialog))
  for key in each("escape", "tab enter").words() { tab.press(key) }
  expect not tab.is_visible(role(:dialog)) and tab.is_focused(css("main"))
}

test "the sound stays off after a reload" with Speaker = FakeSpeaker {} {
  tab = open_tab("/")
  tab.click("Mute")
  tab.reload()
  tab.click("Unmute")
  expect tab.is_visible("Mute")
}

test "holding M down mutes once" {
  tab = open_tab("/")
  tab.key_down("m")
  tab.key_repeat("m")
  expect tab.is_visible("Unmute")
}

test "a shortcut's key does nothing more as it repeats" with Speaker = FakeSpeaker {} {
  set_time_limit(120s)
  key = commands[each(0..commands.size)].keys
  tab = open_game()
  tab.key_down(key)
  if tab.is_visible("Mute") { tab.click("Mute") }

  // This leaves something for each of them to change.
  if not tab.is_visible(role(:dialog)) { park_in_first_garage(tab) }
  before = tab.screen()
  tab.key_repeat(key)
  expect tab.screen() == before
}

// A flying key's place wins over a shortcut's letter, and a layout can put any character there.
test "the regulations list a key that restarts, and that no layout can take for flying" {
  keys = commands.filter(it => it.id == :restart).map(it => it.keys)
  spare = keys.first_where(key => key.char_count() > 1) else panic("each is a character")
  tab = open_game()
  hold(tab, "right", 1s)
  tab.press(spare)
  expect position(tab) == (24.0, 12.0)
  tab.click("Help")
  expect tab.texts(css("dialog kbd.shortcut")).any(shown => shown.lower_ascii() == spare)
}

test "a gate is taken with the sound on" {
  set_time_limit(120s)
  tab = open_tab("/")
  tab.set_frame_rate(10)
  tab.click("3. Parallel Parking")
  hold(tab, "right", 4s)
  expect changes_taken(tab) == ["turn right"] and not tab.is_visible(role(:alert))
}

test "the brake works when nothing has the focus" {
  set_time_limit(120s)
  tab = open_game()
  tab.resize(1600, 600)
  tab.point_at(css("body"), 5.0, 5.0)
  tab.pointer_down()
  tab.pointer_up()
  expect not tab.is_focused(css("main"))
  tab.key_down("space")
  expect tab.count(css(".held.brake")) == 1
}

test "clicking about at random breaks nothing" {
  set_time_limit(120s)
  open_game().run_random_steps(30)
}
