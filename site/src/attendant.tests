// What the attendant says as the page is played.
import test_tabs { BrowserTab, becomes_true, css, wait }
import ./helpers/page {
  changes_taken, gates_taken, let_the_valet_park, open_game, open_new_night, play_a_copy, position,
  remark, ride_through, take_gates, tally, watch_the_valet_take,
}

with test_tabs

const find_the_bay = "That's the very shape on my form. Now find the bay."

fn open_first_night(is_copy: Bool) -> BrowserTab {
  tab = open_game()
  tab.set_frame_rate(10)
  open_new_night(tab)
  if is_copy { play_a_copy(tab) }
  tab
}

test "in Night Shift 1 or a copy of it, the right shape comes two gates before the bay" {
  set_time_limit(120s)
  tab = open_first_night(each(false, true))
  ride_through(tab, "BDC")
  expect remark(tab)
    == "That's the very shape on my form, but you'll need more gates to get to the bay."
  tab.press("h")
  expect remark(tab).starts_with("Try gate A")

  ride_through(tab, "BDCAC")
  expect remark(tab) == find_the_bay
  tab.press("h")
  expect remark(tab) == "No more gates. Just fly to the bay."
}

test "in Visitor Parking, the right shape is all that it takes" {
  set_time_limit(120s)
  tab = open_game()
  ride_through(tab, "AB")
  expect remark(tab) == find_the_bay
}

test "the remark on a damaged link stands in for the greeting, until another garage is picked" {
  set_time_limit(120s)
  damaged = "That link is cut short or damaged, so here's your usual garage."
  tab = open_game(address: "/#garage=AQ")
  expect remark(tab) == damaged
  tab.press("r")
  expect remark(tab) == damaged
  take_gates(tab, "right")
  expect remark(tab) == "Mirrored, controls and all. Your left is now your right."
  take_gates(tab, "left")
  expect remark(tab) == "Back through A, and it's as if it never happened."
  tab.press("r")
  expect remark(tab) == damaged
  tab.click("1. Visitor Parking")
  expect remark(tab).starts_with("Your bay is downstairs.")
}

fn is_at(tab: BrowserTab, across: Text, down: Text) -> Bool {
  (position(tab).0.to_fixed(2), position(tab).1.to_fixed(2)) == (across, down)
}

test "a hint comes before the valet's remark, until the whole ship is in the bay" {
  set_time_limit(120s)
  tab = open_game()
  watch_the_valet_take(tab, "AB")
  tab.press("h")
  while tab.count(css(".stage.inside")) == 0 {
    expect remark(tab) == "No more gates. Just fly to the bay."
    wait(50ms)
  }

  expect remark(tab) == "Watch closely. Touch any control, and it's yours again."
  expect becomes_true(20s, () => tab.is_visible("Valet parked"))
  expect remark(tab).starts_with("That's how it's done.") and is_at(tab, "14.18", "37.04")
}

test "in a copy of Visitor Parking, the valet parks nearer the middle" {
  set_time_limit(120s)
  tab = open_game()
  play_a_copy(tab)
  let_the_valet_park(tab)
  expect is_at(tab, "14.05", "36.99")
}

test "Order of Business and its copy each have their own shortest way" {
  set_time_limit(120s)
  (is_copy, letters, changes) =
    each((false, "BAC", "turn right, mirror, grow"), (true, "ABC", "mirror, turn left, grow"))
  tab = open_game()
  tab.set_frame_rate(10)
  tab.click("4. Order of Business")
  if is_copy {
    play_a_copy(tab)
    expect remark(tab)
      == "This one isn't on the city's plans. It passed inspection, though. I checked twice."
  }

  tab.press("h")
  expect remark(tab).starts_with("Try gate {letters[..1]},")
  let_the_valet_park(tab)
  expect gates_taken(tab) == letters and changes_taken(tab).join(", ") == changes
  expect tally(tab) == "3, par 3"
}

test "in Two Wrongs, a flip that follows a mirror has its own remark, and so has the next" {
  set_time_limit(120s)
  tab = open_game()
  tab.click("6. Two Wrongs")
  for (letters, expected) in [
    ("AB", "Two mirrors, and your fin is back as it was built."),
    ("ABC", "Flipped, controls and all. That's a mirror too, only lying down."),
  ] {
    watch_the_valet_take(tab, letters)
    wait(200ms)
    tab.press("space")
    expect remark(tab) == expected
  }
}

test "in Return Ticket, the attendant warns a ship that has grown" {
  set_time_limit(120s)
  tab = open_game()
  tab.click("5. Return Ticket")
  take_gates(tab, "right")
  expect gates_taken(tab) == "A" and remark(tab) == "Twice the size. You won't fit everywhere now."
}
