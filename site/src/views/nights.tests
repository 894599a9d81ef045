import json
import random
import test_tabs { BrowserTab, css, open_blank_tab, wait }
import ../helpers/page { hold, hold_until, open_game, position, stop }
import ../rules/night_shift
import ../rules/progress { Parking, Progress }
import ../rules/ticket { Stamp }
import ../words { stamp_name }

with test_tabs

const last_entry = "dialog li:last-child button"
const no_nights_yet = "Nights that you've parked will appear here, with their stamps."

// Levels are saved by their numbers, in which the first night is 8.
const out_of_order = """
  \{"level": 17, "stamps": []},
  \{"level": 9, "stamps": ["direct"]},
  \{"level": 9, "stamps": ["spotless"]}
  """

fn open_list(parkings: Str) -> BrowserTab {
  tab = open_game()
  tab.store(:local, "progress", "\{\"parkings\": [{parkings}]}")
  tab.reload()
  tab.click("Night shift")
  tab
}

fn entries(tab: BrowserTab) -> List<Text> { tab.texts(css("dialog li")) }

fn pick(tab: BrowserTab, title: Str) { tab.click(css("dialog li b", text: title)) }

test "a night that's been parked shows its stamps, and can be opened again" {
  set_time_limit(120s)
  tab = open_list(`{"level": 8, "stamps": ["direct"]}, {"level": 9, "stamps": ["centered"]}`)
  expect entries(tab) == ["New night", "Night Shift 1 No detours", "Night Shift 2 Well centered"]
  pick(tab, "Night Shift 1")
  expect tab.texts(css("h2")) == ["Night Shift 1"]
}

// Attempts at the last two day garages and the first twelve nights, in any order and with repeats.
fn random_parkings(seed: Int) -> List<Parking> {
  var rng = random.new(seed)
  List.filled_by(2 * seed, _ => Parking {
    level: 6 + rng.below(14),
    stamps: rng.sample(Stamp.all, rng.below(4)),
  })
}

test "whatever is saved, each parked night is listed once with its stamps, and opens as itself" {
  set_time_limit(120s)
  parkings = random_parkings(each(0..6))
  var parked = List<Int>(), expected: List<Text> = ["New night"]
  for night in 1..=12 {
    attempts = parkings.filter(it => it.level == night + 7)
    if attempts.is_empty() { continue }
    parked.push(night)
    var entry = "Night Shift {night}"
    for stamp in Stamp.all {
      if attempts.any(it => it.stamps.has(stamp)) { entry.add(" {stamp_name(stamp)}") }
    }

    expected.push(entry)
  }

  tab = open_list(parkings.map(it => json.encode(it)).join(","))
  saved = tab.stored(:local, "progress")
  expect entries(tab) == expected
  for night in parked {
    level = night_shift.level(night)
    pick(tab, level.title)
    expect tab.texts(css("h2")) == [level.title]
    expect position(tab) == (F64(level.entrance.x), F64(level.entrance.y))
    tab.click("Night shift")
    expect entries(tab) == expected
  }

  expect tab.stored(:local, "progress") == saved
}

test "with nothing saved, there's only a new night, and opening it doesn't list it" {
  set_time_limit(120s)
  tab = open_game()
  for night in 1..=3 {
    tab.click("Night shift")
    expect entries(tab) == ["New night"] and tab.is_visible(no_nights_yet)
    tab.click("New night")
    expect tab.texts(css("h2")) == ["Night Shift {night}"]
  }

  expect tab.stored(:local, "progress") is none
}

test "attempts at a night are merged, nights are in order, and a picked one flies at once" {
  set_time_limit(120s)
  tab = open_list(out_of_order)
  expect entries(tab) == ["New night", "Night Shift 2 No detours No scrapes", "Night Shift 10"]
  expect not tab.is_visible(no_nights_yet)
  pick(tab, "Night Shift 2")
  expect tab.is_focused(css("main"))
  entrance = position(tab)
  hold(tab, "right", 300ms)
  expect position(tab).0 > entrance.0
}

// Flies the three gates of Night Shift 2 to its bay at (60 m, 12 m), hitting a car after the first.
fn park_second_night_with_a_scrape(tab: BrowserTab) {
  hold_until(tab, "down", () => tab.texts(css(".scrapes")) == ["1"])
  hold_until(tab, "up", () => position(tab).1 < 37.0)
  stop(tab)
  hold_until(tab, "right", () => position(tab).0 > 50.0 and position(tab).1 < 37.5)
  stop(tab)
  hold_until(tab, "down", () => position(tab).1 < 20.0 and position(tab).0 < 62.0)
  tab.key_down("space")
  hold_until(tab, "down", () => position(tab).0 < 60.1)
  hold_until(tab, "right", () => position(tab).1 < 11.8)
  hold_until(tab, "left", () => position(tab).1 > 11.9)
  wait(2s)
  tab.key_up("space")
}

test "a night that's parked again gains the stamps that it earns, and keeps those that it doesn't" {
  set_time_limit(120s)
  tab = open_list(out_of_order)
  pick(tab, "Night Shift 2")
  park_second_night_with_a_scrape(tab)
  expect tab.texts(css(".banner .won")) == ["No detours", "Well centered"]
  tab.click("Night shift")
  expect entries(tab)
    == ["New night", "Night Shift 2 No detours No scrapes Well centered", "Night Shift 10"]

  // The flight ends when a ship parks, and has to begin again.
  pick(tab, "Night Shift 2")
  hold(tab, "right", 1s)
  expect position(tab).0 > 22.0
}

test "picking the night that's being flown goes back to its entrance" {
  set_time_limit(120s)
  tab = open_list(out_of_order)
  pick(tab, "Night Shift 10")
  entrance = position(tab)
  tab.press("v")
  wait(1s)
  expect position(tab) != entrance
  tab.click("Night shift")
  expect tab.texts(css("dialog [aria-current=true]")) == ["Night Shift 10"]
  pick(tab, "Night Shift 10")
  wait(1s)
  expect position(tab) == entrance
}

test "the keyboard alone opens the list, moves through it, and picks a night or closes it" {
  (keys, title) = each(
    ("tab enter", "Night Shift 1"),
    ("down down enter", "Night Shift 2"),
    ("tab tab down down space", "Night Shift 10"),
    ("end up enter", "Night Shift 2"),
    ("end home enter", "Night Shift 1"),
    ("enter space down escape", "Visitor Parking"),
    ("end tab enter", "Visitor Parking"),
  )
  tab = open_list(out_of_order)
  tab.click("Close")
  tab.press_in("Night shift", "enter")
  for key in keys.words() { tab.press(key) }
  expect tab.texts(css("h2")) == [title] and tab.is_focused(css("main"))
}

test "the list scrolls to the entry that the keys have reached" {
  set_time_limit(120s)
  parkings = List.filled_by(40, night => Parking { level: night + 8, stamps: [] })
  tab = open_list(parkings.map(it => json.encode(it)).join(","))
  expect not is_in_view(tab, last_entry)
  tab.press("end")
  wait(1s)
  expect is_in_view(tab, last_entry)
}

fn is_in_view(tab: BrowserTab, entry: Str) -> Bool {
  (list, box) = (tab.bounding_box(css("dialog ul")), tab.bounding_box(css(entry)))
  box.y >= list.y and box.y + box.height <= list.y + list.height + 1.0
}

test "a night that another tab parks appears in the open list" {
  tab = open_list("")
  tab.store(:local, "progress", `{"parkings": [{"level": 10, "stamps": ["spotless"]}]}`)
  expect entries(tab) == ["New night", "Night Shift 3 No scrapes"]
}

test "on a phone, a long list opens at its top, fits the screen and scrolls to its end" {
  set_time_limit(120s)
  (width, height) = each((390, 800), (844, 390))
  tab = open_blank_tab()
  tab.add_touch_screen()
  tab.resize(width, height)
  tab.visit("/")
  tab.set_frame_rate(5)
  parkings = List.filled_by(300, night => Parking { level: night + 8, stamps: Stamp.all })
  tab.store(:local, "progress", json.encode(Progress { parkings }))
  tab.tap("Night shift")
  wait(1s)
  for target in [css("dialog h2"), "New night", "Close"] {
    box = tab.bounding_box(target)
    expect box.y >= 0.0 and box.y + box.height <= F64(height)
  }

  list = tab.bounding_box(css("dialog ul"))
  expect tab.bounding_box("New night").y == list.y
  expect list.x >= 0.0 and list.x + list.width <= F64(width)
  expect not tab.overflows_horizontally(css("dialog ul"))

  tab.scroll_by(css("dialog ul"), 0.0, 30_000.0)
  wait(1s)
  expect is_in_view(tab, last_entry)
  tab.tap(css(last_entry))
  expect tab.texts(css("h2")) == ["Night Shift 300"]
}
