// What the attendant says as the page is played.
import test_tabs { BrowserTab }
import ./helpers/page { open_game, open_new_night, remark, ride_through }

with test_tabs

const find_the_bay = "That's the very shape on my form. Now find the bay."

fn open_first_night(is_copy: Bool) -> BrowserTab {
  tab = open_game()
  tab.set_frame_rate(10)
  open_new_night(tab)
  if is_copy {
    for button in ["Workshop", "Copy the open garage", "Play"] { tab.click(button) }
  }

  tab
}

test "in Night Shift 1 or a copy of it, the right shape comes two gates before the bay" {
  set_time_limit(120s)
  tab = open_first_night(each(false, true))
  ride_through(tab, "BDC")
  expect remark(tab)
    == "That's the very shape on my form, but you'll need more gates to get to the bay."
  tab.press("h")
  expect remark(tab).starts_with("Try gate A")

  ride_through(tab, "BDCAC")
  expect remark(tab) == find_the_bay
  tab.press("h")
  expect remark(tab) == "No more gates. Just fly to the bay."
}

test "in Visitor Parking, the right shape is all that it takes" {
  set_time_limit(120s)
  tab = open_game()
  ride_through(tab, "AB")
  expect remark(tab) == find_the_bay
}
