import test_tabs { BrowserTab, css }
import ../helpers/page { drawn_as, hold_until, open_game, position }
import ../rules/levels { day_shift }

with test_tabs

fn box(tab: BrowserTab, selector: Str) -> List<Text> {
  ["x", "y", "width", "height"].map(name => tab.attribute(css(selector), name) else "")
}

test "walls and mouths are drawn where the ship will meet them" {
  tab = open_game()
  expect box(tab, ".walls rect:nth-of-type(1)") == ["20", "240", "760", "20"]
  expect box(tab, ".walls rect:nth-of-type(2)") == ["380", "260", "40", "220"]

  // Gate B opens to the right with a width of 8 m, and to the left with one of 16 m.
  narrow = "[transform='translate(420 360) rotate(90)'] .throat"
  wide = "[transform='translate(380 360) rotate(270)'] .throat"
  expect box(tab, narrow) == ["-40", "-1", "80", "9"]
    and box(tab, wide) == ["-80", "-1", "160", "9"]
}

test "a turned bay's stencil lies the same way as its slots" {
  tab = open_game()
  tab.click("4. Order of Business")

  // It's large and mirrored, with its dome to the left, so the fin is at the top left.
  expect drawn_as(tab, ".stage .stencil") == "translate(350 190) rotate(270) scale(-4 4)"
  expect box(tab, ".stage .slots rect:nth-child(3)") == ["296", "116", "72", "44"]
}

test "a mouth says so if the ship can't take it" {
  tab = open_game()
  expect tab.count(css(".closed")) == 0
  tab.click("7. Low Clearance")
  expect tab.texts(css(".mouth:not(.closed) .change")) == ["turn right", "shrink"]
  expect tab.texts(css(".gate-c .refusal")) == ["size limit"]
  expect tab.texts(css(".gate-d .refusal")) == ["too narrow", "too narrow"]
}

test "each copy of a ship in a gate is cut off at its own mouth" {
  set_time_limit(120s)
  tab = open_game()
  tab.click("3. Parallel Parking")
  hold_until(tab, "right", () => position(tab).0 > 35.5)

  // Gate A goes in at a wall 38 m across, and comes out of a ceiling 2 m down.
  near = box(tab, "#this-side rect").map(text => text.to_float() else panic("not a number"))
  expect (near[0] + near[2] - 380.0).abs() < 0.001
  expect box(tab, "#far-side rect")[1] == "20"
}

test "the camera centers on the bay, unless that would show what's outside the garage" {
  expect framing(day_shift[1].bay, 1.0) == (0.0, 0.0)
  expect framing(day_shift[1].bay, 3.0) == (400.0 - 1650.0, 250.0 - 1200.0)
  expect framing(day_shift[0].bay, 1.5) == (0.0, -250.0)
}
