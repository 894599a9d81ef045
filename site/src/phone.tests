// The game on a phone that's on its side.
import test_tabs { BrowserTab, css }
import ./helpers { open_new_night, open_on_phone }
import ./views/desk { more_gates, ride_through, said }

with test_tabs

fn expect_all_in_view(tab: BrowserTab, width: Int, height: Int) {
  tab.resize(width, height)
  expect not tab.overflows_horizontally(css("html, h1, .remark"))
  for box in tab.bounding_boxes(css("h1, main > header button, .stage, .remark, .desk button")) {
    expect box.x >= 0.0 and box.x + box.width <= F64(width)
    expect box.y >= 0.0 and box.y + box.height <= F64(height)
  }

  for box in tab.bounding_boxes(css(".desk button")) {
    expect box.width >= 44.0 and box.height >= 44.0
  }
}

const phones: List<(Int, Int)> = [
  (640, 360), (740, 360), (780, 360), (800, 360), (667, 375), (844, 390), (915, 412),
]

test "the header, the garage, the remark and the pad all show whole" {
  set_time_limit(120s)
  tab = open_on_phone(640, 360)
  for (width, height) in phones { expect_all_in_view(tab, width, height) }

  open_new_night(tab)
  ride_through(tab, "BDC")
  expect said(tab) == more_gates
  for (width, height) in phones { expect_all_in_view(tab, width, height) }
}
