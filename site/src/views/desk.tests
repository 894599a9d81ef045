import test_tabs { BrowserTab, becomes_true, css, wait }
import ../helpers/page { hold, open_game, open_new_night }

with test_tabs

const find_the_bay = "That's the very shape on my form. Now find the bay."

pub const more_gates =
  "That's the very shape on my form, but you'll need more gates to get to the bay."

pub fn said(tab: BrowserTab) -> Text { tab.texts(css(".remark")).join("") }

// Has the valet take these gates, and takes the ship back half a second later.
pub fn ride_through(tab: BrowserTab, letters: Str) {
  tab.press("v")
  expect becomes_true(90s, () => tab.texts(css(".log b")).join("") == letters)
  wait(500ms)
  hold(tab, "space", 100ms)
}

fn open_first_night(is_copy: Bool) -> BrowserTab {
  tab = open_game()
  tab.set_frame_rate(10)
  open_new_night(tab)
  if is_copy {
    for button in ["Workshop", "Copy the open garage", "Play"] { tab.click(button) }
  }

  tab
}

test "in Night Shift 1 or a copy of it, the right shape comes two gates before the bay" {
  set_time_limit(120s)
  tab = open_first_night(each(false, true))
  ride_through(tab, "BDC")
  expect said(tab) == more_gates
  tab.press("h")
  expect said(tab).starts_with("Try gate A")

  ride_through(tab, "BDCAC")
  expect said(tab) == find_the_bay
  tab.press("h")
  expect said(tab) == "No more gates. Just fly to the bay."
}

test "in Visitor Parking, the right shape is all that it takes" {
  set_time_limit(120s)
  tab = open_game()
  ride_through(tab, "AB")
  expect said(tab) == find_the_bay
}
