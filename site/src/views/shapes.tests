import test_tabs { BrowserTab, css }
import ../helpers/layouts { two_rooms }
import ../helpers/page {
  add_wall, enter, let_the_valet_park, move_piece, open_draft, open_game, open_new_night, position,
  remark, saved_draft, tally,
}
import ../rules/layout { copy_of }
import ../rules/levels { numbered }
import ../rules/pose { Pose }

with test_tabs

fn offers(tab: BrowserTab) -> List<Text> { tab.texts(css(".shapes button")) }
fn chosen(tab: BrowserTab) -> List<Text> { tab.texts(css(".shapes [aria-pressed=true]")) }
fn verdict(tab: BrowserTab) -> List<Text> { tab.texts(css(".verdict li")) }

fn marked(tab: BrowserTab) -> List<Text> {
  List.filled_by(tab.count(css(".culprit")), i => {
    tab.attribute(css(".culprits > :nth-child({i + 1})"), "data-piece") else panic("it has no name")
  })
}

fn play_by_valet(tab: BrowserTab) {
  tab.click("Play")
  tab.set_frame_rate(10)
  let_the_valet_park(tab)
  expect tab.texts(css(".scrapes")) == ["0"]
}

test "Two Rooms offers three shapes, and the valet parks the last by A, B backward and A" {
  set_time_limit(120s)
  tab = open_draft(two_rooms())
  expect offers(tab) == ["medium mirrored par 1", "large as built par 1", "small as built par 3"]
  expect verdict(tab) == ["No shape is chosen for the bay."] and marked(tab) == ["Bay"]
  expect tab.is_disabled("Play") and tab.is_disabled("Share")
  expect tab.attribute(css(".shapes button:first-child .stencil"), "transform")
    == "translate(600 250) rotate(0) scale(-2 2)"

  tab.click("small, as built, dome up, par 3")
  play_by_valet(tab)
  expect tab.texts(css(".log b, .log .what")) == ["A", "mirror", "B", "shrink", "A", "mirror"]
  expect tab.texts(css("h2, .tally")) == ["Untitled garage", "3, par 3"]
}

test "a gap of 5 m lets a medium ship through, and narrowing it keeps the chosen shape" {
  set_time_limit(120s)
  tab = open_draft(two_rooms())
  tab.type("Selected piece", "Wall 1")
  tab.click("Remove")
  add_wall(tab, 38, 2, 42, 22)
  add_wall(tab, 38, 27, 42, 48)
  expect offers(tab) == [
    "small as built par 1",
    "medium mirrored par 1",
    "large as built par 1",
    "small mirrored par 2",
    "large mirrored par 2",
  ]
  tab.click("large, mirrored, dome up, par 2")
  play_by_valet(tab)
  expect tally(tab) == "2, par 2"

  tab.click("Workshop")
  enter(tab, "Top", 26)
  expect chosen(tab) == ["large mirrored par 6"] and offers(tab).has("medium as built par 4")
}

type Mistake = twin_adrift | wall_in_front | mouths_overlap | entrance_in_wall | no_b | bay_too_low

test "each mistake has its own sentence and its culprits, until it's undone" {
  set_time_limit(120s)
  tab = open_draft(two_rooms())
  tab.click("large, as built, dome up, par 1")
  good = saved_draft(tab)
  not_offered = "The shape that's chosen for the bay is no longer on offer."
  match each(Mistake.all) {
    :twin_adrift => {
      move_piece(tab, "Gate A's twin", 70, 12)
      expect verdict(tab) == ["Gate A's twin needs a meter of concrete behind its whole width."]
      expect marked(tab) == ["Gate A's twin"]
    }
    :wall_in_front => {
      add_wall(tab, 33, 10, 36, 14)
      expect verdict(tab)
        == ["Gate A's first mouth has a wall or a car less than 3 m in front of it."]
      expect marked(tab) == ["Gate A's first mouth", "Wall 2"]
    }
    :mouths_overlap => {
      move_piece(tab, "Gate B's first mouth", 38, 14)
      expect verdict(tab) == [
        "Gate A's first mouth is so near Gate B's first mouth that a ship could be partway into both.",
      ]
      expect marked(tab) == ["Gate A's first mouth", "Gate B's first mouth"]
    }
    :entrance_in_wall => {
      move_piece(tab, "Entrance", 36, 25)
      expect verdict(tab) == ["The ship has no room at the entrance."]
        and marked(tab) == ["Entrance"]
    }
    :no_b => {
      tab.type("Selected piece", "Gate B's first mouth")
      tab.click("Remove")
      expect verdict(tab) == [not_offered] and marked(tab) == ["Bay"]
    }
    :bay_too_low => {
      move_piece(tab, "Bay", 60, 44)
      expect verdict(tab) == [not_offered] and marked(tab) == ["Bay"]
      expect offers(tab) == ["medium mirrored par 1", "small as built par 3"]
    }
  }

  expect tab.is_disabled("Play") and tab.is_disabled("Share")
  expect chosen(tab).is_empty() and tab.is_visible("Chosen: large, as built, dome up.")
  for _ in 0..5 {
    if saved_draft(tab) != good { tab.click("Undo") }
  }

  expect tab.is_enabled("Play") and tab.is_enabled("Share")
  expect verdict(tab) == ["It passes inspection."] and marked(tab).is_empty()
  expect chosen(tab) == ["large as built par 1"]
}

test "a copy of each garage, and of the first twenty nights, passes with its own shape and par" {
  set_time_limit(120s)
  tab = open_game()
  for number in 0..28 {
    level = numbered(number)
    if number < 8 { tab.click("{number + 1}. {level.title}") } else { open_new_night(tab) }
    tab.click("Workshop")
    tab.click("Copy the open garage")
    expect saved_draft(tab) == copy_of(level) and verdict(tab) == ["It passes inspection."]
    expect tab.name_of(css(".shapes [aria-pressed=true]"))
      == "{shape_name(level.bay.pose)}, par {level.bay.route.size}"
    if level.title == "Order of Business" { expect offers(tab).size == 23 }
    tab.click("Close")
  }
}

test "a home-made garage has hints, and the next garage is the first unparked one" {
  set_time_limit(120s)
  tab = open_draft(two_rooms(Pose { bulk: :large }), title: "Mine")
  tab.store(
    :local,
    "progress",
    `{"parkings": [{"level": 0, "stamps": []}, {"level": 2, "stamps": []}]}`,
  )
  tab.click("Play")
  expect position(tab) == (20.0, 12.0) and tab.is_focused(css("main"))
  expect tab.texts(css(".picker [aria-current=true]")) == ["Workshop"]
  tab.press("h")
  expect remark(tab).contains("Try gate B, marked “grow”.")
  let_the_valet_park(tab)
  tab.click("Next garage")
  expect tab.texts(css("h2")) == ["Compacts Only"]
}
