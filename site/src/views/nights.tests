import test_tabs { BrowserTab, css }
import ../helpers { open_game }

with test_tabs

// Levels are saved by their numbers, in which the first night is 8.
fn open_list(parkings: Str) -> BrowserTab {
  tab = open_game()
  tab.store(:local, "progress", "\{\"parkings\": [{parkings}]}")
  tab.reload()
  tab.click("Night shift")
  tab
}

fn entries(tab: BrowserTab) -> List<Text> { tab.texts(css("dialog li")) }

fn pick(tab: BrowserTab, title: Str) { tab.click(css("dialog li b", text: title)) }

test "a night that's been parked shows its stamps, and can be opened again" {
  set_time_limit(120s)
  tab = open_list(`{"level": 8, "stamps": ["direct"]}, {"level": 9, "stamps": ["centered"]}`)
  expect entries(tab) == ["New night", "Night Shift 1 No detours", "Night Shift 2 Well centered"]
  pick(tab, "Night Shift 1")
  expect tab.texts(css("h2")) == ["Night Shift 1"]
}
