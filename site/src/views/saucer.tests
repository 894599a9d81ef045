// The rules go by the ship's outline, but a player goes by its picture, which Chromium measures.
import test_tabs { BrowserTab, css, wait }
import ../helpers/page { let_the_valet_park, open_game }
import ../rules/bay { Bay }
import ../rules/levels { day_shift }
import ../rules/plane { Rect, meter }
import ../rules/ship { Part, outline }

with test_tabs

const styles: Str = embed "saucer.css"
const page_styles: Str = embed "../../style.css"
const view_files: [(Str, Str)] = embed "../views/"

// This allows for the browser's rounding.
const millimeter = meter / 1_000

// Where these shapes are in the garage, judging by where the bay's paint is on the screen.
fn measure(tab: BrowserTab, bay: Bay, selector: Str) -> List<Rect> {
  painted = tab.bounding_box(css(".stage .slots rect:first-child"))
  slot = bay.slot(:hull)
  scale = F64(slot.width()) / painted.width
  tab.bounding_boxes(css(selector)).map(box => Rect {
    left: slot.left + whole((box.x - painted.x) * scale),
    top: slot.top + whole((box.y - painted.y) * scale),
    right: slot.left + whole((box.x + box.width - painted.x) * scale),
    bottom: slot.top + whole((box.y + box.height - painted.y) * scale),
  })
}

fn whole(length: F64) -> Int { length.round().to_int() else panic("not a length") }

// Whether nothing is left of the shape once the boxes have been cut out of it.
fn is_covered(shape: Rect, boxes: [Rect]) -> Bool {
  if shape.width() <= 0 or shape.height() <= 0 { return true }
  box = boxes.first() else return false
  leftovers = [
    Rect { ..shape, right: min(shape.right, box.left) },
    Rect { ..shape, left: max(shape.left, box.right) },
    Rect { ..shape, bottom: min(shape.bottom, box.top) },
    Rect { ..shape, top: max(shape.top, box.bottom) },
  ]
  leftovers.all(piece => is_covered(piece, boxes[1..]))
}

// A browser measures a shape without its stroke, so this reads each one's selector and width.
fn strokes(sheet: Str) -> List<(Text, F64)> {
  var found = List<(Text, F64)>()
  for rule in sheet.split('}') {
    (head, some(body)) = rule.cut_last('{') else continue
    if not body.contains("stroke") { continue }
    selector = (head.cut_last('{').1 else head).trim().replace(":global(", ":is(")
    width = (body.cut_text("stroke-width:").1 else "1").cut(';').0.trim().replace("px", "")
    found.push((selector, width.to_float() else panic("not a width: {width}")))
  }

  found
}

test "all of the saucer's picture is within its outline, with its brake lights on" {
  set_time_limit(120s)
  level = day_shift[0]
  ship = level.begin().flight.ship
  tab = open_game()
  tab.key_down("space")
  wait(200ms)

  var shapes = measure(tab, level.bay, ".ship :not(.bumpers)")
  expect tab.count(css(".ship [stroke], .ship [stroke-width]")) == 0
    and not strokes(styles).is_empty()
  for (selector, width) in strokes(styles) {
    reach = whole(width / 2.0 * 1000.0) * ship.pose.bulk.step
    shapes.append(measure(tab, level.bay, ".ship {selector}").map(shape => shape.widened(reach)))
  }

  boxes = Part.all.map(part => ship.cover(outline(part)).widened(millimeter))
  for shape in shapes { expect is_covered(shape, boxes) }
}

// A stroke is inherited, so one on anything round the ship would count too.
test "no other style sheet puts a stroke on the saucer" {
  tab = open_game()
  others = view_files.filter(((name, _)) => name.ends_with(".css") and name != "saucer.css")
  rules = strokes(page_styles) + others.flat_map(((_, sheet)) => strokes(sheet))
  expect not rules.is_empty()
  for (selector, _) in rules {
    expect tab.count(css(":is({selector}):is(.ship, .ship :not(.bumpers), :has(.ship))")) == 0
  }
}

// Otherwise a ship that looks well inside its bay could be refused.
test "the fin, dome and hull each reach to within 7 cm of their outline's edges" {
  set_time_limit(120s)
  level = day_shift[0]
  ship = level.begin().flight.ship
  tab = open_game()
  for part in Part.all {
    var drawn = measure(tab, level.bay, ".ship .{part.name}")[0]
    if part == :hull {
      drawn.bottom = measure(tab, level.bay, ".ship .engine")[0].bottom
    }

    expect drawn.widened(70 * millimeter).contains(ship.cover(outline(part)))
  }
}

test "a parked saucer that's been turned, mirrored and shrunk is drawn within the paint" {
  set_time_limit(120s)
  bay = day_shift[2].bay
  tab = open_game()
  tab.set_frame_rate(10)
  tab.set_reduced_motion(true)
  tab.click("3. Parallel Parking")
  let_the_valet_park(tab)
  slots = measure(tab, bay, ".stage .slots rect")
  for shape in measure(tab, bay, ".ship :not(.bumpers)") { expect is_covered(shape, slots) }
}
