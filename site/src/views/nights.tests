import json
import random
import test_tabs { BrowserTab, css }
import ../helpers { open_game, position }
import ../rules/night_shift
import ../rules/progress { Parking }
import ../rules/ticket { Stamp }
import ../words { stamp_name }

with test_tabs

// Levels are saved by their numbers, in which the first night is 8.
fn open_list(parkings: Str) -> BrowserTab {
  tab = open_game()
  tab.store(:local, "progress", "\{\"parkings\": [{parkings}]}")
  tab.reload()
  tab.click("Night shift")
  tab
}

fn entries(tab: BrowserTab) -> List<Text> { tab.texts(css("dialog li")) }

fn pick(tab: BrowserTab, title: Str) { tab.click(css("dialog li b", text: title)) }

test "a night that's been parked shows its stamps, and can be opened again" {
  set_time_limit(120s)
  tab = open_list(`{"level": 8, "stamps": ["direct"]}, {"level": 9, "stamps": ["centered"]}`)
  expect entries(tab) == ["New night", "Night Shift 1 No detours", "Night Shift 2 Well centered"]
  pick(tab, "Night Shift 1")
  expect tab.texts(css("h2")) == ["Night Shift 1"]
}

// Attempts at the last two day garages and the first twelve nights, in any order and with repeats.
fn random_parkings(seed: Int) -> List<Parking> {
  var rng = random.new(seed)
  List.filled_by(2 * seed, _ => Parking {
    level: 6 + rng.below(14),
    stamps: rng.sample(Stamp.all, rng.below(4)),
  })
}

test "whatever is saved, each parked night is listed once with its stamps, and opens as itself" {
  set_time_limit(120s)
  parkings = random_parkings(each(0..6))
  var parked = List<Int>(), expected: List<Text> = ["New night"]
  for night in 1..=12 {
    attempts = parkings.filter(it => it.level == night + 7)
    if attempts.is_empty() { continue }
    parked.push(night)
    var entry = "Night Shift {night}"
    for stamp in Stamp.all {
      if attempts.any(it => it.stamps.has(stamp)) { entry.add(" {stamp_name(stamp)}") }
    }

    expected.push(entry)
  }

  tab = open_list(parkings.map(it => json.encode(it)).join(","))
  saved = tab.stored(:local, "progress")
  expect entries(tab) == expected
  for night in parked {
    level = night_shift.level(night)
    pick(tab, level.title)
    expect tab.texts(css("h2")) == [level.title]
    expect position(tab) == (F64(level.entrance.x), F64(level.entrance.y))
    tab.click("Night shift")
    expect entries(tab) == expected
  }

  expect tab.stored(:local, "progress") == saved
}
