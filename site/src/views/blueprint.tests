import json
import test_tabs { BrowserTab, css, open_blank_tab, role }
import ../helpers/drags { Hand, begin_drag, drag, move_to, picture }
import ../helpers/layouts { at, two_rooms, wall_at }
import ../helpers/page { enter, open_draft, open_on_phone, open_workshop, readout, saved_draft }
import ../rules/layout { Design, Layout, Obstacle }
import ../rules/plane { Point }

with test_tabs

fn push(tab: BrowserTab, hand: Hand, target: Str) {
  if hand == :mouse { tab.click(target) } else { tab.tap(target) }
}

test "Two Rooms can be laid out by mouse, and by touch on a phone" {
  set_time_limit(120s)
  hand = each(Hand.all)
  tab = open_blank_tab()
  if hand == :finger {
    tab.add_touch_screen()
    tab.resize(390, 800)
  }

  tab.visit("/")
  push(tab, hand, "Mute")
  push(tab, hand, "Workshop")
  drag(tab, hand, (38, 2), (42, 48))
  drag(tab, hand, (14, 25), (20, 12))
  drag(tab, hand, (66, 25), (60, 25))
  push(tab, hand, "Add gate")
  drag(tab, hand, (75, 8), (35, 12))
  drag(tab, hand, (75, 18), (75, 12))
  push(tab, hand, "Add gate")
  tab.type("Change", "grow")
  drag(tab, hand, (75, 32), (35, 36))
  drag(tab, hand, (79, 42), (43, 36))
  expect saved_draft(tab).layout == two_rooms()
  expect not tab.overflows_horizontally(css("dialog, .panel"))
}

test "a drag shows its coordinates as it goes, and is one step to undo" {
  set_time_limit(120s)
  tab = open_draft(two_rooms())
  begin_drag(tab, :mouse, (40, 25), (45, 25))
  move_to(tab, :mouse, (50, 30))
  expect tab.texts(css(".readout span")) == ["Wall 1: (48, 2) to (52, 48)", "(50, 30)"]
  expect saved_draft(tab).layout == two_rooms()
  tab.pointer_up()
  expect saved_draft(tab).layout.obstacles == [wall_at(48, 2, 52, 48)]
  tab.click("Undo")
  expect saved_draft(tab).layout == two_rooms() and tab.attribute("Undo", "aria-disabled") == "true"
}

test "a click selects and changes nothing, and a corner resizes" {
  set_time_limit(120s)
  tab = open_draft(two_rooms())
  drag(tab, :mouse, (40, 25), (40, 25))
  expect tab.value("Left") == "38" and tab.attribute("Undo", "aria-disabled") == "true"
  drag(tab, :mouse, (42, 48), (44, 22))
  expect saved_draft(tab).layout.obstacles == [wall_at(38, 2, 44, 22)]
  drag(tab, :mouse, (10, 40), (10, 40))
  expect tab.is_visible("Drag a piece, or draw a wall on the floor.")
    and saved_draft(tab).layout.obstacles.size == 1
}

test "a number that's still being typed goes to its own piece, when another is pressed" {
  set_time_limit(120s)
  hand = each(Hand.all)
  tab = open_draft(two_rooms())
  tab.type("Selected piece", "Bay")
  tab.type("Across", "61")
  drag(tab, hand, (20, 12), (22, 12))
  expect saved_draft(tab).layout == Layout { ..two_rooms(), bay: at(61, 25), entrance: at(22, 12) }
}

test "a drag that's interrupted changes nothing" {
  set_time_limit(120s)
  tab = open_draft(two_rooms())
  begin_drag(tab, :finger, (20, 12), (25, 20))
  tab.cancel_touch()
  expect saved_draft(tab).layout == two_rooms() and tab.is_visible("Entrance: (20, 12)")
}

test "a second finger doesn't disturb a drag" {
  set_time_limit(120s)
  tab = open_draft(two_rooms())
  begin_drag(tab, :finger, (20, 12), (25, 20))
  tab.finger_down(picture, 600.0, 250.0, finger: 2)
  tab.finger_move(picture, 650.0, 300.0, finger: 2)
  tab.finger_up(finger: 2)
  tab.finger_up()
  expect saved_draft(tab).layout == Layout { ..two_rooms(), entrance: at(25, 20) }
}

test "a piece that's removed while it's being dragged stays removed" {
  set_time_limit(120s)
  tab = open_draft(two_rooms())
  begin_drag(tab, :mouse, (40, 25), (45, 25))
  tab.press("delete")
  tab.pointer_up()
  expect saved_draft(tab).layout.obstacles.is_empty() and not tab.is_visible(role(:alert))
}

const long_wall = wall_at(2, 24, 78, 26)
const other_wall = wall_at(38, 26, 42, 48)

fn copy_first_garage() -> BrowserTab {
  tab = open_workshop()
  tab.click("Copy the open garage")
  expect saved_draft(tab).layout.obstacles[..2] == [long_wall, other_wall]
  tab
}

test "removing a wall while it's being dragged moves no other" {
  set_time_limit(120s)
  tab = copy_first_garage()
  untouched = saved_draft(tab)
  begin_drag(tab, :mouse, (10, 25), (10, 15))
  tab.press("delete")
  tab.pointer_up()
  expect saved_draft(tab).layout.obstacles == untouched.layout.obstacles[1..]
  tab.click("Undo")
  expect saved_draft(tab) == untouched
}

test "a wall that Undo brings back isn't dragged or removed in place of another" {
  set_time_limit(120s)
  is_dragging = each(true, false)
  tab = copy_first_garage()
  untouched = saved_draft(tab)
  drag(tab, :mouse, (10, 25), (10, 25))
  tab.press("delete")
  begin_drag(tab, :mouse, (40, 30), if is_dragging { (40, 20) } else { (40, 30) })
  if not is_dragging { tab.pointer_up() }
  tab.press("ctrl+z")
  if is_dragging { tab.pointer_up() }
  expect saved_draft(tab) == untouched
  tab.press("delete")
  expect saved_draft(tab).layout.obstacles.has(long_wall)
}

type Upset = delete | arrow | undo | redo | undo_and_redo | typed_number | other_tab | other_title

// The drags are of a wall, its corner, a gate, the entrance and the bare floor.
test "whatever changes the draft ends a drag of any kind, and the next drag works" {
  set_time_limit(120s)
  from = each<(F64, F64)>((40, 25), (42, 48), (75, 12), (20, 12), (10, 40))
  plan = Layout { ..two_rooms(), obstacles: two_rooms().obstacles + [wall_at(50, 40, 60, 42)] }
  tab = open_draft(plan)
  for upset in Upset.all {
    // This leaves a step to undo and one to redo, with the first wall selected.
    tab.store(:local, "draft", json.encode(Design { title: upset.name, layout: plan }))
    tab.type("Selected piece", "Bay")
    for key in ["up", "up", "ctrl+z"] { tab.press_in(picture, key) }
    tab.type("Selected piece", "Wall 1")

    before = saved_draft(tab)
    begin_drag(tab, :mouse, from, (from.0 - 3.0, from.1 - 3.0))
    if tab.value("Selected piece") is "-1" | "0" { tab.type("Selected piece", "Wall 1") }
    match upset {
      :delete => tab.press_in(picture, "delete")
      :arrow => tab.press_in(picture, "left")
      :undo => tab.press("ctrl+z")
      :redo => tab.press("ctrl+y")
      :undo_and_redo => for key in ["ctrl+z", "ctrl+y"] { tab.press(key) }
      :typed_number => enter(tab, if tab.is_visible("Top") { "Top" } else { "Down" }, 11)
      :other_tab => tab.store(:local, "draft", json.encode(Design { title: "", layout: plan }))
      :other_title => tab.store(:local, "draft", json.encode(Design { ..before, title: "New" }))
    }

    (changed, drawn) = (saved_draft(tab), readout(tab))
    expect (changed == before) == (upset == :undo_and_redo)
    move_to(tab, :mouse, (from.0 - 5.0, from.1 - 5.0))
    expect readout(tab) == drawn
    tab.pointer_up()
    expect saved_draft(tab) == changed
  }

  drag(tab, :mouse, (55, 41), (55, 44))
  expect saved_draft(tab).layout.obstacles[1] == wall_at(50, 43, 60, 45)
}

test "another tab can take away the wall that's being dragged" {
  set_time_limit(120s)
  tab = open_draft(two_rooms())
  begin_drag(tab, :mouse, (40, 25), (45, 25))
  tab.store(:local, "draft", json.encode(layout.empty))
  tab.pointer_up()
  expect saved_draft(tab) == layout.empty and not tab.is_visible(role(:alert))
  expect tab.is_visible("Drag a piece, or draw a wall on the floor.")
}

test "a key that changes nothing leaves a drag alone" {
  set_time_limit(120s)
  tab = open_draft(two_rooms())
  begin_drag(tab, :mouse, (40, 25), (45, 25))
  for key in ["ctrl+z", "ctrl+y", "up", "space"] { tab.press(key) }
  tab.pointer_up()
  expect saved_draft(tab).layout == Layout { ..two_rooms(), obstacles: [wall_at(43, 2, 47, 48)] }
}

test "a drag that ends outside the workshop doesn't close it" {
  set_time_limit(120s)
  tab = open_workshop()
  begin_drag(tab, :mouse, (14, 25), (-2, 25))
  tab.pointer_up()
  expect tab.is_visible("Entrance: (2, 25)")
}

test "a 41st wall can't be drawn" {
  set_time_limit(120s)
  tab = open_draft(Layout { ..two_rooms(), obstacles: List.filled(40, wall_at(38, 2, 42, 48)) })
  drag(tab, :mouse, (5, 30), (10, 40))
  expect tab.texts(role(:alert)) == ["A garage can have up to 40 walls and rows of cars."]
}

fn car_at(left: Int, top: Int) -> Obstacle {
  Obstacle { material: :parked_cars, left, top, right: left + 5, bottom: top + 2 }
}

fn open_phone_workshop() -> BrowserTab {
  tab = open_on_phone(390, 800)
  tab.tap("Workshop")
  tab
}

// Nothing is then selected.
fn lay_out(tab: BrowserTab, obstacles: [Obstacle]) {
  plan = Layout { ..layout.empty.layout, obstacles }
  tab.store(:local, "draft", json.encode(Design { title: "", layout: plan }))
}

fn middle_of(it: Obstacle) -> (F64, F64) {
  (F64(it.left + it.right) / 2.0, F64(it.top + it.bottom) / 2.0)
}

test "on a phone, a small piece that's selected moves when it's dragged by its middle" {
  set_time_limit(120s)
  tab = open_phone_workshop()
  lay_out(tab, [car_at(30, 20)])
  tab.type("Selected piece", "Cars 1")
  drag(tab, :finger, (32.5, 21), (42.5, 31))
  expect saved_draft(tab).layout.obstacles == [car_at(40, 30)]
  drag(tab, :finger, (42.5, 31), (32.5, 31))
  expect saved_draft(tab).layout.obstacles == [car_at(30, 30)]

  for side in [4, 1] {
    (wall, moved) = (wall_at(30, 20, 30 + side, 20 + side), wall_at(40, 30, 40 + side, 30 + side))
    lay_out(tab, [wall])
    tab.type("Selected piece", "Wall 1")
    drag(tab, :finger, middle_of(wall), middle_of(moved))
    expect saved_draft(tab).layout.obstacles == [moved]
  }
}

test "on a phone, a corner still resizes" {
  set_time_limit(120s)
  tab = open_phone_workshop()
  lay_out(tab, [wall_at(30, 20, 50, 30)])
  tab.type("Selected piece", "Wall 1")
  drag(tab, :finger, (50, 30), (54, 34))
  expect saved_draft(tab).layout.obstacles == [wall_at(30, 20, 54, 34)]
}

fn shifted(it: Obstacle, by: Point) -> Obstacle {
  Obstacle {
    material: it.material,
    left: it.left + by.x,
    top: it.top + by.y,
    right: it.right + by.x,
    bottom: it.bottom + by.y,
  }
}

test "a wall of any size moves by its middle, whether it's selected, or a neighbor is, or neither" {
  set_time_limit(120s)
  (across, down) = (each(1, 3, 6), each(1, 2, 4))
  wall = wall_at(30, 20, 30 + across, 20 + down)
  moved = shifted(wall, at(10, 5))
  neighbors = [wall_at(30, 19, 31, 20), car_at(30, 20 + down)]
  tab = open_phone_workshop()
  for selected in ["Select a piece…", "Wall 1", "Wall 2", "Cars 3"] {
    lay_out(tab, [wall].list() + neighbors)
    tab.type("Selected piece", selected)
    drag(tab, :finger, middle_of(wall), middle_of(moved))
    expect saved_draft(tab).layout.obstacles == [moved].list() + neighbors
  }
}

test "a finger needn't be exactly on the middle of a small piece that's selected" {
  set_time_limit(120s)
  piece = each(wall_at(30, 20, 31, 21), wall_at(30, 20, 34, 24), car_at(30, 20))
  tab = open_phone_workshop()
  (x, y) = middle_of(piece)

  // Each of these is about 7 px from the middle.
  for from in [(x + 1.0, y + 1.0), (x - 1.0, y + 1.0), (x - 1.5, y), (x, y - 1.5)] {
    lay_out(tab, [piece])
    tab.type("Selected piece", if piece.material == :concrete { "Wall 1" } else { "Cars 1" })
    drag(tab, :finger, from, (from.0 + 10.0, from.1 + 5.0))
    expect saved_draft(tab).layout.obstacles == [shifted(piece, at(10, 5))]
  }
}

test "each corner of a wall goes where it's dragged, though its handle overlaps another" {
  set_time_limit(120s)
  wall = each(wall_at(30, 20, 34, 24), wall_at(30, 20, 50, 21), wall_at(30, 20, 32, 30))
  tab = open_phone_workshop()
  (left, top, right, bottom) = (F64(wall.left), F64(wall.top), F64(wall.right), F64(wall.bottom))
  for (corner, to, resized) in [
    ((left, top), (27.0, 16.0), Obstacle { ..wall, left: 27, top: 16 }),
    ((right, top), (right + 3.0, 16.0), Obstacle { ..wall, right: wall.right + 3, top: 16 }),
    ((left, bottom), (27.0, bottom + 4.0), Obstacle { ..wall, left: 27, bottom: wall.bottom + 4 }),
  ] {
    lay_out(tab, [wall])
    tab.type("Selected piece", "Wall 1")
    drag(tab, :finger, corner, to)
    expect saved_draft(tab).layout.obstacles == [resized]
  }
}

test "a mouse can both move and resize the smallest wall" {
  set_time_limit(120s)
  tab = open_draft(Layout { ..layout.empty.layout, obstacles: [wall_at(30, 20, 31, 21)] })
  tab.type("Selected piece", "Wall 1")
  drag(tab, :mouse, (30.5, 20.5), (40.5, 30.5))
  drag(tab, :mouse, (41, 31), (44, 33))
  expect saved_draft(tab).layout.obstacles == [wall_at(40, 30, 44, 33)]
}
