import test_tabs { BrowserTab, css, open_blank_tab, open_tab, role }
import ../helpers/layouts { at, largest, shared_rooms, zoe }
import ../helpers/page {
  drawn_as, hold, let_the_valet_park, open_draft, open_game, open_new_night, position, remark,
  saved_draft, tally,
}
import ../rules/layout { Design, Layout }
import ../rules/link { fragment_for }

with test_tabs

const damaged = "That link is cut short or damaged, so here's your usual garage."

// The link that Share shows, from its path on.
fn shared(design: Design) -> Text {
  tab = open_draft(design.layout, title: design.title)
  tab.click("Share")
  link = tab.value("Link")
  tab.click("Copy link")
  expect tab.copied() == some(link) and tab.is_visible("Copied.")
  expect link.starts_with("http") and link.size <= 2_000 and tab.address() == "/"
  tab.close()
  "/#{link.cut_text("/#").1 else panic("it has no fragment")}"
}

fn address_of(design: Design) -> Text { "/#{fragment_for(design)}" }

fn title(tab: BrowserTab) -> Text { tab.texts(css(".ticket h2")).join("") }

test "a link opens the same garage in a browser that has another draft, until another is picked" {
  set_time_limit(120s)
  address = shared(shared_rooms())
  tab = open_tab("/", browser: "theirs")
  tab.click("Mute")
  tab.click("Workshop")
  tab.click("Copy the open garage")
  theirs = saved_draft(tab)
  tab.visit(address)
  for _ in 0..2 {
    expect title(tab) == zoe and tally(tab) == "0, par 1" and tab.address() == address
    expect drawn_as(tab, ".stage .stencil") == "translate(600 250) rotate(0) scale(-2 2)"
    expect position(tab) == (20.0, 12.0) and tab.is_focused(css("main"))
    tab.reload()
  }

  expect saved_draft(tab) == theirs
  tab.click("Workshop")
  tab.click("Copy the open garage")
  expect saved_draft(tab) == shared_rooms()
  tab.click("Close")
  tab.click("1. Visitor Parking")
  expect tab.address() == "/" and tab.is_focused(css("main"))
  tab.reload()
  expect title(tab) == "Visitor Parking"
}

test "the largest garage's link is short enough, and opens it" {
  set_time_limit(120s)
  tab = open_tab(shared(largest()), browser: "theirs")
  expect title(tab) == largest().title and tab.count(css(".stage .mouth")) == 10
  expect tab.count(css(".stage .walls rect")) == 39
}

test "a link that's cut short or damaged gives a sentence and the usual garage, and saves nothing" {
  whole = address_of(shared_rooms())
  tab = open_blank_tab()
  progress = `{"parkings": [{"level": 0, "stamps": []}]}`
  tab.store(:local, "progress", progress)
  tab.visit(
    each(
      Text(whole[..whole.size - 1]),
      Text(whole[..whole.size / 2]),
      "/#garage=",
      "/#gar",
      whole.replace("AQEA", "AQEB"),
      "{whole}%zz",
    )
  )
  expect remark(tab) == damaged and title(tab) == "Compacts Only"
  expect tab.stored_keys(:local) == ["progress"] and tab.stored(:local, "progress") == progress
  expect tab.address() == "/"
  tab.click("3. Parallel Parking")
  expect not tab.is_visible(damaged)
}

test "a link whose garage fails inspection says why" {
  (plan, why) = each(
    (
      Layout { ..shared_rooms().layout, entrance: at(36, 25) },
      "The ship has no room at the entrance.",
    ),
    (
      Layout { ..shared_rooms().layout, pairs: [] },
      "The shape that's chosen for the bay is no longer on offer.",
    ),
    (Layout { ..shared_rooms().layout, shape: none }, "No shape is chosen for the bay."),
  )
  tab = open_tab(address_of(Design { title: "Forged", layout: plan }))
  expect remark(tab) == "That link's garage fails inspection, so here's your usual one. {why}"
  expect title(tab) == "Visitor Parking" and tab.stored_keys(:local).is_empty()
}

type Exit = next_garage | new_night

test "a garage that's played is the address, and stays as it was while the draft is edited" {
  set_time_limit(120s)
  tab = open_draft(shared_rooms().layout, title: zoe)
  tab.click("Play")
  tab.click("Workshop")
  tab.click("Start empty")
  tab.click("Close")
  tab.press("r")
  expect tab.address() == address_of(shared_rooms()) and title(tab) == zoe
  match each(Exit.all) {
    :new_night => open_new_night(tab)
    :next_garage => {
      let_the_valet_park(tab)
      tab.press("enter")
    }
  }

  expect tab.address() == "/" and title(tab) != zoe
}

test "a link that's pasted over an open page closes the workshop, and Back leaves its garage" {
  set_time_limit(120s)
  tab = open_game()
  tab.click("Workshop")
  tab.visit(address_of(shared_rooms()))
  hold(tab, "right", 1s)
  expect title(tab) == zoe and not tab.is_visible(role(:dialog)) and position(tab).0 > 22.0
  tab.back()
  expect title(tab) == "Visitor Parking" and not tab.is_visible(damaged)
  tab.forward()
  expect title(tab) == zoe
}

test "Escape closes the link, and leaves the workshop open" {
  tab = open_draft(shared_rooms().layout)
  tab.click("Share")
  expect tab.is_visible("Link")
  tab.press("escape")
  expect not tab.is_visible("Link") and tab.is_focused("Share")
}
