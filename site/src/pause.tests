import test_tabs { css, wait }
import ./helpers { hold, open_game, position }

with test_tabs

test "a ship that's coasting toward the ceiling waits while the regulations are read" {
  set_time_limit(120s)
  tab = open_game()
  hold(tab, "up", 1s)
  tab.click("Help")
  paused_at = position(tab)
  expect tab.texts(css(".speed, .scrapes")) == ["9.7 m/s", "0"]
  wait(10s)
  expect tab.texts(css(".speed, .scrapes")) == ["9.7 m/s", "0"] and position(tab) == paused_at
}
