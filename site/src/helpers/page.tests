// Helpers for the page tests, which fly the ship by its keys and watch where it's drawn.
import json
import test_tabs { BrowserTab, becomes_true, css, open_blank_tab, open_tab, role, wait }
import ../rules/layout { Design, Layout }
import ../speaker { Speaker }

pub data FakeSpeaker { wakes: Int = 0, tunes: Int = 0 }

pub FakeSpeaker is Speaker {
  fn wake(edit self) { @wakes += 1 }
  fn play(edit self, _frequencies: [F64]) { @tunes += 1 }
}

// Fewer frames make a test quicker, and the flight is the same. Sound would need Chromium.
pub fn open_game(address: Str = "/") -> BrowserTab {
  tab = open_tab(address)
  tab.set_frame_rate(20)
  if tab.is_visible("Mute") { tab.click("Mute") }
  tab
}

pub fn open_on_phone(width: Int, height: Int) -> BrowserTab {
  tab = open_blank_tab()
  tab.add_touch_screen()
  tab.resize(width, height)
  tab.store(:local, "muted", "true")
  tab.visit("/")
  tab.set_frame_rate(10)
  tab
}

pub fn open_new_night(tab: BrowserTab) {
  tab.click("Night shift")
  tab.click("New night")
}

pub fn open_workshop() -> BrowserTab {
  tab = open_game()
  tab.click("Workshop")
  tab
}

// Plays the workshop's copy of the garage that's open.
pub fn play_a_copy(tab: BrowserTab) {
  for button in ["Workshop", "Copy the open garage", "Play"] { tab.click(button) }
}

pub fn open_draft(layout: Layout, title: Str = "") -> BrowserTab {
  tab = open_game()
  tab.store(:local, "draft", json.encode(Design { title, layout }))
  tab.click("Workshop")
  tab
}

pub fn saved_draft(tab: BrowserTab) -> Design {
  json.decode<Design>(tab.stored(:local, "draft") else panic("no draft is saved"))
}

// Selects a piece of the draft, and types its place.
pub fn move_piece(tab: BrowserTab, piece: Str, x: Int, y: Int) {
  tab.type("Selected piece", piece)
  is_twin = piece.ends_with("twin")
  enter(tab, if is_twin { "Twin across" } else { "Across" }, x)
  enter(tab, if is_twin { "Twin down" } else { "Down" }, y)
}

pub fn add_wall(tab: BrowserTab, left: Int, top: Int, right: Int, bottom: Int) {
  tab.click("Add wall")
  for (field, number) in [("Left", left), ("Top", top), ("Right", right), ("Bottom", bottom)] {
    enter(tab, field, number)
  }
}

pub fn enter(tab: BrowserTab, field: Str, number: Int) {
  tab.type(field, "{number}")
  tab.press("enter")
}

pub fn hold(tab: BrowserTab, key: Str, time: Duration) {
  tab.key_down(key)
  wait(time)
  tab.key_up(key)
}

pub fn stop(tab: BrowserTab) { hold(tab, "space", 600ms) }

pub fn drawn_as(tab: BrowserTab, selector: Str) -> Text {
  tab.attribute(css(selector), "transform") else panic("{selector} has no transform")
}

// Where the ship's center is drawn, in meters.
pub fn position(tab: BrowserTab) -> (F64, F64) {
  numbers = drawn_as(tab, ".ship").cut(')').0.replace("translate(", "").words().list()
  meters = numbers.map(number => (number.to_float() else panic("not a number")) / 10.0)
  (meters[0], meters[1])
}

// What the attendant is saying. It's found by its role, which is what has it read aloud.
pub fn remark(tab: BrowserTab) -> Text { only_text(tab, role(:status)) }

// The letters of the ticket's lines, such as "ABB".
pub fn gates_taken(tab: BrowserTab) -> Text { tab.texts(css(".log li b")).join("") }

pub fn changes_taken(tab: BrowserTab) -> List<Text> { tab.texts(css(".log li .what")) }
pub fn tally(tab: BrowserTab) -> Text { only_text(tab, css(".tally")) }

// What the workshop says, under its picture, of the piece that's selected.
pub fn readout(tab: BrowserTab) -> Text { only_text(tab, css(".readout .selected")) }

fn only_text(tab: BrowserTab, target: Str) -> Text {
  texts = tab.texts(target)
  expect texts.size == 1
  texts[0]
}

// Holds a key until something is so, for up to twenty seconds.
pub fn hold_until(tab: BrowserTab, key: Str, is_done: fn() -> Bool) {
  tab.key_down(key)
  for _ in 0..400 {
    if is_done() { break }
    wait(50ms)
  }

  tab.key_up(key)
  expect is_done()
}

// Holds a key until the ticket has this many more lines.
pub fn take_gates(tab: BrowserTab, key: Str, count: Int = 1) {
  goal = gates_taken(tab).size + count
  hold_until(tab, key, () => gates_taken(tab).size == goal)
}

pub fn let_the_valet_park(tab: BrowserTab) {
  tab.press("v")
  expect becomes_true(60s, () => tab.is_visible("Valet parked"))
  expect tab.is_visible("Next garage")
}

// Calls the valet, and waits until the ticket lists these gates.
pub fn watch_the_valet_take(tab: BrowserTab, letters: Str) {
  tab.press("v")
  expect becomes_true(90s, () => gates_taken(tab) == letters)
}

// Has the valet take these gates, and takes the ship back half a second later.
pub fn ride_through(tab: BrowserTab, letters: Str) {
  watch_the_valet_take(tab, letters)
  wait(500ms)
  hold(tab, "space", 100ms)
}

// Flies through both gates of the first garage, and creeps into its bay at (14 m, 37 m).
pub fn creep_into_first_bay(tab: BrowserTab) {
  hold_until(tab, "right", () => position(tab).0 < 17.0)
  tab.key_down("space")
  hold_until(tab, "right", () => position(tab).0 < 14.3)
  hold_until(tab, "down", () => position(tab).1 > 36.8)
  tab.key_up("space")
}

pub fn park_in_first_garage(tab: BrowserTab) {
  creep_into_first_bay(tab)
  hold(tab, "space", 2s)
}
