import test_tabs { BrowserTab, css, role }
import ../helpers/drags { drag, picture }
import ../helpers/layouts { two_rooms, wall_at }
import ../helpers/page {
  add_wall, enter, move_piece, open_draft, open_game, open_workshop, readout, saved_draft,
}
import ../rules/layout { Layout }

with test_tabs

const off_the_floor = "That wouldn't be on the floor, which runs from (2, 2) to (78, 48)."

test "Two Rooms can be laid out in the fields, and each twin follows its first mouth" {
  tab = open_workshop()
  add_wall(tab, 38, 2, 42, 48)
  expect readout(tab) == "Wall 1: (38, 2) to (42, 48)"
  move_piece(tab, "Entrance", 20, 12)
  move_piece(tab, "Bay", 60, 25)
  tab.click("Add gate")
  move_piece(tab, "Gate A's first mouth", 38, 12)
  move_piece(tab, "Gate A's twin", 78, 12)
  expect tab.is_visible("The twin faces left, and is 8 m wide.")
  tab.click("Add gate")
  tab.type("Change", "grow")
  move_piece(tab, "Gate B's first mouth", 38, 36)
  move_piece(tab, "Gate B's twin", 42, 36)
  expect tab.is_visible("The twin faces right, and is 16 m wide.")
  expect saved_draft(tab).layout == two_rooms()
}

fn tab_to(tab: BrowserTab, target: Str) {
  for _ in 0..60 {
    if tab.is_focused(target) { return }
    tab.press("tab")
  }

  expect tab.is_focused(target)
}

fn back_to(tab: BrowserTab, target: Str) {
  for _ in 0..60 {
    if tab.is_focused(target) { return }
    tab.press("shift+tab")
  }

  expect tab.is_focused(target)
}

fn repeat(tab: BrowserTab, key: Str, count: Int) {
  for _ in 0..count { tab.press(key) }
}

fn nudge(tab: BrowserTab, across: Int, down: Int) {
  repeat(tab, if across < 0 { "left" } else { "right" }, across.abs())
  repeat(tab, if down < 0 { "up" } else { "down" }, down.abs())
}

test "Two Rooms can be laid out by the keyboard alone" {
  set_time_limit(120s)
  tab = open_game()
  tab_to(tab, "Workshop")
  tab.press("enter")
  tab_to(tab, "Add wall")
  tab.press("enter")
  nudge(tab, 8, -9)
  repeat(tab, "shift+left", 6)
  repeat(tab, "shift+down", 50)
  tab.press("space")
  expect readout(tab) == "Entrance: (14, 25)"
  nudge(tab, 6, -13)
  tab.press("space")
  nudge(tab, -6, 0)

  tab_to(tab, "Add gate")
  tab.press("space")
  nudge(tab, -40, 4)
  tab.press("space")
  nudge(tab, 0, -6)
  tab_to(tab, "Add gate")
  tab.press("enter")
  tab_to(tab, "Change")
  repeat(tab, "down", 4)
  back_to(tab, picture)
  nudge(tab, -40, 4)
  tab.press("space")
  nudge(tab, -36, -6)
  expect saved_draft(tab).layout == two_rooms()
}

test "a number that's off the floor is refused, and its field goes back" {
  tab = open_draft(two_rooms())
  tab.type("Selected piece", "Bay")
  tab.type("Across", each("79", "-3", "99999999999999999999", "", "60.5"))
  tab.press("tab")
  expect tab.value("Across") == "60" and saved_draft(tab).layout == two_rooms()
  expect tab.has_text(role(:alert), "(2, 2) to (78, 48).")
  enter(tab, "Down", 49)
  expect tab.texts(role(:alert)) == [off_the_floor]
  enter(tab, "Down", 48)
  expect not tab.is_visible(role(:alert)) and readout(tab) == "Bay: (60, 48)"
}

test "a row of cars is moved and lengthened by whole cars" {
  tab = open_workshop()
  tab.click("Add cars")
  tab.press("shift+right")
  tab.press("shift+down")
  expect readout(tab) == "Cars 1: (30, 8) to (45, 10)" and tab.count(css(".blueprint .glass")) == 3
  tab.type("Cars", "9")
  enter(tab, "Down", 46)
  expect readout(tab) == "Cars 1: (30, 46) to (75, 48)"
}

test "a row of cars stops at the floor's edge, and keeps at least one car" {
  tab = open_workshop()
  tab.click("Add cars")
  expect readout(tab) == "Cars 1: (30, 8) to (40, 10)"
  enter(tab, "Across", 69)
  expect tab.texts(role(:alert)) == [off_the_floor]
  enter(tab, "Across", 68)
  expect readout(tab) == "Cars 1: (68, 8) to (78, 10)" and not tab.is_visible(role(:alert))
  expect tab.texts(css(".fields option")) == ["1", "2"]
  tab.press_in(picture, "shift+right")
  expect readout(tab) == "Cars 1: (68, 8) to (78, 10)"
  for key in ["shift+left", "shift+left", "shift+down"] {
    tab.press_in(picture, key)
    expect readout(tab) == "Cars 1: (68, 8) to (73, 10)"
  }
}

test "a wall that's drawn past the floor's edge stops there, and can't be typed past it" {
  set_time_limit(120s)
  tab = open_workshop()
  drag(tab, :mouse, (70, 40), (79.5, 49.5))
  expect readout(tab) == "Wall 1: (70, 40) to (78, 48)"
  (field, number) = each(("Bottom", 49), ("Left", 78))
  enter(tab, field, number)
  expect tab.texts(role(:alert)) == [off_the_floor]
  expect saved_draft(tab).layout.obstacles == [wall_at(70, 40, 78, 48)]
  tab.type("Selected piece", "Bay")
  expect not tab.is_visible(role(:alert))
}

test "a gate's facing and width, and the ship's size, can be changed" {
  tab = open_draft(two_rooms())
  tab.type("Selected piece", "Gate B's twin")
  tab.type("Facing", "up")
  tab.type("Width", "6 m")
  expect tab.is_visible("The twin faces down, and is 12 m wide.")
  tab.type("Change", "shrink")
  expect tab.value("Width") == "8" and tab.is_visible("The twin faces down, and is 4 m wide.")
  tab.type("Selected piece", "Entrance")
  tab.type("Ship's size", "large")
  expect tab.attribute(css(".arrival"), "transform") == "translate(200 120) rotate(0) scale(4 4)"
}

test "a wall or a gate is removed, but not the entrance or the bay, and Undo brings it back" {
  tab = open_draft(two_rooms())
  tab.type("Selected piece", "Wall 1")
  tab.click("Remove")
  tab.press("delete")
  tab.press("shift+space")
  tab.press("backspace")
  expect saved_draft(tab).layout
    == Layout { ..two_rooms(), obstacles: [], pairs: [two_rooms().pairs[0]] }

  tab.type("Selected piece", each("Entrance", "Bay"))
  expect not tab.is_visible("Remove")
  tab.press_in(picture, "delete")
  expect tab.texts(role(:alert)) == ["The entrance and the bay can be moved, but not removed."]
  repeat(tab, "ctrl+z", 2)
  expect saved_draft(tab).layout == two_rooms()
}

test "undoing the piece that's selected leaves nothing selected" {
  tab = open_workshop()
  tab.click(each("Add wall", "Add cars", "Add gate"))
  tab.click("Undo")
  expect readout(tab) == "Drag a piece, or draw a wall on the floor."
    and not tab.is_visible("Remove")
}

test "a 41st wall and a sixth gate are each refused with a sentence" {
  tab = open_draft(Layout { ..two_rooms(), obstacles: List.filled(39, wall_at(38, 2, 42, 48)) })
  tab.click("Add cars")
  tab.click(each("Add wall", "Add cars"))
  expect tab.texts(role(:alert)) == ["A garage can have up to 40 walls and rows of cars."]
  for _ in 0..4 { tab.click("Add gate") }
  expect tab.texts(role(:alert)) == ["A garage can have up to five gates."]
  expect saved_draft(tab).layout.obstacles.size == 40 and saved_draft(tab).layout.pairs.size == 5
}
