// How the game fits a phone's screen, upright or on its side, and a laptop's.
import test_tabs { BrowserTab, css }
import ./helpers/layouts { at, shared_rooms }
import ./helpers/page {
  let_the_valet_park, open_game, open_new_night, open_on_phone, remark, ride_through,
}
import ./rules/link { fragment_for }

with test_tabs

fn expect_all_in_view(tab: BrowserTab, width: Int, height: Int) {
  tab.resize(width, height)
  expect not tab.overflows_horizontally(css("html, h1, .remark"))
  for box in tab.bounding_boxes(css("h1, main > header button, .stage, .remark, .desk button")) {
    expect box.x >= 0.0 and box.x + box.width <= F64(width)
    expect box.y >= 0.0 and box.y + box.height <= F64(height)
  }

  for box in tab.bounding_boxes(css(".desk button")) {
    expect box.width >= 44.0 and box.height >= 44.0
  }
}

const phones: List<(Int, Int)> = [
  (640, 360), (740, 360), (780, 360), (800, 360), (667, 375), (844, 390), (915, 412),
]

test "the header, the garage, the remark and the pad all show whole" {
  set_time_limit(120s)
  tab = open_on_phone(640, 360)
  for (width, height) in phones { expect_all_in_view(tab, width, height) }

  open_new_night(tab)
  ride_through(tab, "BDC")
  expect remark(tab)
    == "That's the very shape on my form, but you'll need more gates to get to the bay."
  for (width, height) in phones { expect_all_in_view(tab, width, height) }
}

type Scene = arriving | longest_remark | parked

// The widths take in both sides of 860 px, where the styles change. Tablets begin at 600 px high.
test "it all shows on any phone from 640 by 360 up, whatever the attendant says" {
  set_time_limit(240s)
  tab = open_on_phone(640, 360)
  match each(Scene.all) {
    :arriving => {}
    :longest_remark => {
      var crowded = shared_rooms()
      crowded.layout.pairs[1].first = at(38, 14)
      tab.visit("/#{fragment_for(crowded)}")
      expect remark(tab).ends_with("that a ship could be partway into both.")
    }
    :parked => { let_the_valet_park(tab) }
  }

  for width in [640, 660, 680, 700, 720, 760, 790, 820, 860, 861, 960, 1100] {
    for height in [360, 384, 430, 500, 501, 599] { expect_all_in_view(tab, width, height) }
  }
}

test "on a phone, the garage and the controls are both on the screen" {
  set_time_limit(120s)
  (width, height) = each((360, 640), (844, 390))
  tab = open_game()
  tab.resize(width, height)
  expect not tab.overflows_horizontally(css("html"))
  for part in [".stage", ".pad"] {
    box = tab.bounding_box(css(part))
    expect box.y + box.height <= F64(height)
  }
}

test "the header is one row on a laptop or a phone on its side, and two on an upright phone" {
  set_time_limit(120s)
  tab = open_game()
  for (width, height, rows) in [
    (1024, 768, 1), (1181, 800, 1), (1280, 600, 1), (1280, 641, 1), (1280, 720, 1), (1366, 650, 1),
    (1366, 721, 1), (1366, 768, 1), (1440, 900, 1), (800, 360, 1), (320, 640, 2), (360, 640, 2),
    (390, 844, 2),
  ] {
    tab.resize(width, height)
    (restart, tow) = (tab.bounding_box("Restart"), tab.bounding_box("Tow"))
    expect tow.y == restart.y and tow.x - (restart.x + restart.width) <= 2.0 and tow.width >= 30.0
    expect tab.bounding_box(css("main > header")).height <= 40.0 * F64(rows)
    expect not tab.overflows_horizontally(css("html"))
  }
}
