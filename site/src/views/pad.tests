import test_tabs { css, open_blank_tab, wait }
import ../helpers/page { hold, hold_until, open_game, position, stop }

with test_tabs

test "a button on the pad thrusts until it's let go, even if the pointer has slid off" {
  set_time_limit(120s)
  tab = open_game()
  tab.point_at("Left thruster", 10.0, 10.0)
  tab.pointer_down()
  wait(600ms)
  expect tab.count(css(".held")) == 1 and position(tab).0 < 23.5
  tab.point_at(css("h1"), 5.0, 5.0)
  tab.pointer_up()
  expect tab.count(css(".held")) == 0
}

test "two fingers hold two controls, and an interrupted touch lets go of both" {
  set_time_limit(120s)
  tab = open_blank_tab()
  tab.add_touch_screen()
  tab.visit("/")
  tab.finger_down("Brake", 10.0, 10.0, finger: 1)
  tab.finger_down("Up thruster", 10.0, 10.0, finger: 2)
  expect tab.count(css(".held.brake")) == 1 and tab.count(css(".held.up")) == 1
  tab.cancel_touch()
  expect tab.count(css(".held")) == 0
}

test "the tags round a turned ship name the keys that really go those ways" {
  set_time_limit(120s)
  tab = open_game()
  tab.click("3. Parallel Parking")
  expect tab.count(css(".key-tag")) == 0
  hold_until(tab, "right", () => position(tab).0 == 52.0 and position(tab).1 > 8.0)
  stop(tab)
  for tag in ["up.goes-right", "right.goes-down", "down.goes-left", "left.goes-up"] {
    expect tab.count(css(".key-{tag}")) == 1
  }

  // A tag is turned to point its way, and its arrow is turned back to match the key.
  expect tab.attribute(css(".key-up > g"), "transform") == "translate(0 -20) rotate(-90)"

  hold(tab, "up", 1s)
  expect position(tab).0 > 54.0
}
