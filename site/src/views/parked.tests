import json
import test_tabs { BrowserTab, css, role }
import ../helpers/layouts { at, two_rooms }
import ../helpers/page {
  drawn_as, gates_taken, hold, hold_until, let_the_valet_park, move_piece, open_draft,
  open_workshop, park_in_first_garage, position, stop, take_gates,
}
import ../rules/layout { Layout }
import ../rules/logbook { Logbook }
import ../rules/pose { Pose }

with test_tabs

const mirrored = Pose { is_mirrored: true }
const none_yet = "Home-made garages that you've parked will appear here, with their stamps."

fn entries(tab: BrowserTab) -> List<Text> { tab.texts(css(".parked li")) }

// From gate A's twin. It stops too far to the right to be well centered.
fn park_from_a(tab: BrowserTab) {
  hold_until(tab, "right", () => position(tab).0 < 64.0)
  stop(tab)
  tab.key_down("space")
  hold_until(tab, "down", () => position(tab).1 > 24.8)
  hold_until(tab, "right", () => position(tab).0 < 60.5)
  tab.key_up("space")
  hold(tab, "space", 2s)
  expect tab.is_visible("Parked")
}

test "a garage's stamps add up under its latest title, and a changed one has none" {
  set_time_limit(120s)
  tab = open_draft(two_rooms(mirrored), title: "Two Rooms")
  expect tab.is_visible(none_yet)
  tab.click("Play")
  hold_until(tab, "right", () => gates_taken(tab).size == 1 and position(tab).0 < 72.0)
  stop(tab)
  hold_until(tab, "up", () => tab.texts(css(".scrapes")) != ["0"])
  park_from_a(tab)
  tab.click("Workshop")
  expect entries(tab) == ["Two Rooms (your draft) No detours"]

  tab.type("Title", "Annex")
  expect entries(tab) == ["Two Rooms (your draft) No detours"]
  tab.click("Play")
  take_gates(tab, "right")
  take_gates(tab, "left")
  take_gates(tab, "right")
  park_from_a(tab)
  expect tab.texts(css(".banner .won")) == ["No scrapes"]
  tab.reload()
  tab.click("Workshop")
  expect entries(tab) == ["Annex (your draft) No detours No scrapes"]

  move_piece(tab, "Bay", 61, 25)
  expect entries(tab) == ["Annex No detours No scrapes"]
  tab.click(css(".parked button"))
  expect tab.texts(css("h2")) == ["Annex"]
  expect drawn_as(tab, ".stage .stencil") == "translate(600 250) rotate(0) scale(-2 2)"
  expect tab.stored(:local, "progress") is none
}

test "a garage that only the valet has parked isn't listed" {
  set_time_limit(120s)
  tab = open_draft(two_rooms(mirrored))
  tab.click("Play")
  let_the_valet_park(tab)
  tab.click("Workshop")
  expect tab.is_visible(none_yet) and tab.stored(:local, "logbook") is none
}

test "parking the copy of Visitor Parking leaves garage 1 unparked, and keeps other progress" {
  set_time_limit(120s)
  tab = open_workshop()
  progress = `{"parkings": [{"level": 1, "stamps": ["direct"]}]}`
  tab.store(:local, "progress", progress)
  tab.click("Copy the open garage")
  tab.click("Play")
  park_in_first_garage(tab)
  expect tab.count(css(".earned")) == 3 and tab.is_visible("1. Visitor Parking")
  expect tab.stored(:local, "progress") == progress
  tab.click("Next garage")
  expect tab.attribute("1. Visitor Parking", "aria-current") == "true"
}

test "parking garage 1 gives its copy nothing" {
  set_time_limit(120s)
  tab = open_workshop()
  tab.click("Copy the open garage")
  tab.click("Close")
  park_in_first_garage(tab)
  tab.click("Workshop")
  expect tab.is_visible(none_yet)
}

fn logbook_with(layout: Layout) -> Text {
  var book = Logbook {}
  book.record(Design { title: "Theirs", layout }, [:spotless])
  json.encode(book)
}

test "parking keeps what another tab saved during the flight, heard of or not" {
  set_time_limit(120s)
  tab = open_workshop()
  tab.click("Copy the open garage")
  tab.click("Play")
  tab.store(:local, "logbook", logbook_with(two_rooms(mirrored)), is_heard: each(true, false))
  park_in_first_garage(tab)
  tab.click("Workshop")
  expect entries(tab)
    == ["Theirs No scrapes", "Visitor Parking (your draft) No detours No scrapes Well centered"]
}

test "a listed garage is inspected afresh, in case what's saved was tampered with" {
  tab = open_workshop()
  tab.store(:local, "logbook", logbook_with(Layout { ..two_rooms(mirrored), entrance: at(40, 25) }))
  tab.click(css(".parked button"))
  expect tab.texts(role(:alert)) == ["The ship has no room at the entrance."]
}
