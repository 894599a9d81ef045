import test_tabs { css, open_tab }

with test_tabs

test "the first garage is drawn with its gates, its bay and the ship" {
  tab = open_tab("/")
  expect tab.texts(css(".mouth .letter")) == ["A", "B", "A", "B"]
  expect tab.texts(css(".mouth .change")) == ["mirror", "grow", "mirror", "shrink"]
  expect tab.attribute(css(".ship"), "transform") == "translate(240 120) rotate(0) scale(2 2)"

  // The bay is large and mirrored, round (14 m, 37 m), so the fin's slot is at its top right.
  fin_slot = css(".stage .slots rect:nth-child(3)")
  expect ["x", "y", "width", "height"].map(name => tab.attribute(fin_slot, name) else "")
    == ["170", "316", "44", "72"]
}
