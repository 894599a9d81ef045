import test_tabs { css, open_tab, role, wait }
import ../helpers/layouts { largest, longest_emoji, shared_rooms, zoe }
import ../helpers/page { hold, open_draft, open_game, open_workshop, position }

with test_tabs

test "typing a title restarts, mutes and flies nothing, and the title survives a reload" {
  set_time_limit(120s)
  tab = open_game()
  hold(tab, "up", 1s)
  tab.click("Workshop")
  paused_at = position(tab)
  tab.type("Title", "{zoe} wasd m")
  for _ in 0..7 { tab.press("backspace") }
  wait(5s)
  tab.click("Close")
  expect position(tab) == paused_at and tab.texts(css(".speed")) == ["9.7 m/s"]
  expect tab.is_visible("Unmute") and tab.is_focused(css("main")) and tab.count(css(".held")) == 0

  tab.reload()
  tab.click("Workshop")
  expect tab.value("Title") == zoe
}

test "a 41st character is refused with a sentence" {
  character = each("x", "🛸", longest_emoji)
  tab = open_workshop()
  tab.type("Title", character.repeat(40))
  expect not tab.is_visible(role(:alert))
  tab.press("z")
  expect tab.value("Title") == character.repeat(40)
  expect tab.texts(role(:alert)) == ["A title can have up to 40 characters."]
}

test "a draft starts empty or as a copy, and Undo and Redo cover starting over" {
  tab = open_workshop()
  expect tab.count(css(".blueprint .mouth")) == 0
    and tab.attribute("Undo", "aria-disabled") == "true"
  tab.click("Copy the open garage")
  tab.type("Title", "Mine")
  tab.click("Start empty")
  expect tab.value("Title") == "" and tab.count(css(".blueprint .walls rect")) == 0

  tab.click("Undo")
  expect tab.value("Title") == "Mine" and tab.count(css(".blueprint .walls rect")) == 2
  expect tab.texts(css(".blueprint .change")) == ["mirror", "mirror", "grow", "shrink"]
  tab.press("ctrl+z")
  expect tab.value("Title") == "Visitor Parking"
  tab.press("ctrl+z")
  tab.press("ctrl+shift+z")
  tab.click("Redo")
  expect tab.value("Title") == "Mine"
  tab.click("Redo")
  expect tab.count(css(".blueprint .mouth")) == 0
    and tab.attribute("Redo", "aria-disabled") == "true"
}

test "two tabs share the draft, and Undo in one can't erase the other's work" {
  first = open_workshop()
  first.type("Title", "First")
  second = open_tab("/")
  second.click("Workshop")
  second.click("Copy the open garage")
  first.click("Undo")
  expect first.value("Title") == "Visitor Parking" and second.value("Title") == "Visitor Parking"
}

test "a draft that can't be read starts empty" {
  tab = open_game()
  tab.store(:local, "draft", `{"title": "Old", "layout": 7}`)
  tab.reload()
  tab.click("Workshop")
  expect tab.value("Title") == ""
}

test "the draft can still be edited when nothing more can be saved" {
  tab = open_workshop()
  tab.set_storage_full(true)
  tab.click("Copy the open garage")
  expect tab.value("Title") == "Visitor Parking"
}

test "the regulations explain the workshop" {
  tab = open_game()
  tab.click("Help")
  expect tab.is_visible("The workshop") and tab.has_text(role(:dialog), "Share gives a link")
}

test "no key reaches the game from the workshop, even once the control that had the focus has gone" {
  set_time_limit(120s)
  tab = open_draft(shared_rooms().layout)
  tab.click("Close")
  hold(tab, "up", 1s)
  tab.click("Workshop")

  // Measuring moves this test to Chromium.
  expect tab.bounding_box(role(:dialog)).height > 0.0
  paused_at = position(tab)
  tab.click("Start empty")
  tab.click("Undo")
  tab.focus(each("Play", "large, as built, dome up, par 1"))
  tab.press("ctrl+y")
  for key in ["backspace", "r", "v", "m", "left"] { tab.press(key) }
  expect position(tab) == paused_at and tab.count(css(".held")) == 0
  tab.press("escape")
  expect tab.is_visible("Unmute") and tab.is_focused(css("main"))
}

test "on a phone, the picture and Play are both on the screen, and a long title fits the ticket" {
  set_time_limit(120s)
  (width, height) = each((360, 640), (390, 800), (844, 390))
  tab = open_draft(largest().layout, title: "W".repeat(40))
  tab.resize(width, height)
  expect not tab.overflows_horizontally(css("dialog, .panel"))
  for part in [css(".blueprint"), css(".panel"), "Play", "Close"] {
    box = tab.bounding_box(part)
    expect box.height > 30.0
      and box.y + box.height <= F64(height)
      and box.x + box.width <= F64(width)
  }

  tab.click("Play")
  expect not tab.overflows_horizontally(css("html, .ticket"))
}

test "clicking about in the workshop at random breaks nothing" {
  set_time_limit(120s)
  open_draft(shared_rooms().layout).run_random_steps(40)
}
