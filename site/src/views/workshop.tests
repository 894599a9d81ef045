import test_tabs { css, open_tab, role, wait }
import ../helpers { hold, open_game, open_workshop, position }
import ../rules/title { longest_emoji }

with test_tabs

const zoe = "<b>Zoë & Harv</b> #1?"

test "typing a title restarts, mutes and flies nothing, and the title survives a reload" {
  set_time_limit(120s)
  tab = open_game()
  hold(tab, "up", 1s)
  tab.click("Workshop")
  paused_at = position(tab)
  tab.type("Title", "{zoe} wasd m")
  for _ in 0..7 { tab.press("backspace") }
  wait(5s)
  tab.click("Close")
  expect position(tab) == paused_at and tab.texts(css(".speed")) == ["9.7 m/s"]
  expect tab.is_visible("Unmute") and tab.is_focused(css("main")) and tab.count(css(".held")) == 0

  tab.reload()
  tab.click("Workshop")
  expect tab.value("Title") == zoe
}

test "a 41st character is refused with a sentence" {
  character = each("x", "🛸", longest_emoji)
  tab = open_workshop()
  tab.type("Title", character.repeat(40))
  expect not tab.is_visible(role(:alert))
  tab.press("z")
  expect tab.value("Title") == character.repeat(40)
  expect tab.texts(role(:alert)) == ["A title can have up to 40 characters."]
}

test "a draft starts empty or as a copy, and Undo and Redo cover starting over" {
  tab = open_workshop()
  expect tab.count(css(".blueprint .mouth")) == 0
    and tab.attribute("Undo", "aria-disabled") == "true"
  tab.click("Copy the open garage")
  tab.type("Title", "Mine")
  tab.click("Start empty")
  expect tab.value("Title") == "" and tab.count(css(".blueprint .walls rect")) == 0

  tab.click("Undo")
  expect tab.value("Title") == "Mine" and tab.count(css(".blueprint .walls rect")) == 2
  expect tab.texts(css(".blueprint .change")) == ["mirror", "mirror", "grow", "shrink"]
  tab.press("ctrl+z")
  expect tab.value("Title") == "Visitor Parking"
  tab.press("ctrl+z")
  tab.press("ctrl+shift+z")
  tab.click("Redo")
  expect tab.value("Title") == "Mine"
  tab.click("Redo")
  expect tab.count(css(".blueprint .mouth")) == 0
    and tab.attribute("Redo", "aria-disabled") == "true"
}

test "two tabs share the draft, and Undo in one can't erase the other's work" {
  first = open_workshop()
  first.type("Title", "First")
  second = open_tab("/")
  second.click("Workshop")
  second.click("Copy the open garage")
  first.click("Undo")
  expect first.value("Title") == "Visitor Parking" and second.value("Title") == "Visitor Parking"
}

test "a draft that can't be read starts empty" {
  tab = open_game()
  tab.store(:local, "draft", `{"title": "Old", "layout": 7}`)
  tab.reload()
  tab.click("Workshop")
  expect tab.value("Title") == ""
}

test "the draft can still be edited when nothing more can be saved" {
  tab = open_workshop()
  tab.set_storage_full(true)
  tab.click("Copy the open garage")
  expect tab.value("Title") == "Visitor Parking"
}
