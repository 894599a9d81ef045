// Generated layouts, for comparing the rules with their models.
import random { Rng }
import ../rules/fault
import ../rules/gate { Letter, Mouth }
import ../rules/layout { Layout, Obstacle, is_allowed }
import ../rules/plane { Direction, Point, meter, opposite }
import ../rules/pose { Bulk, Change }
import ./layouts { at, pair, two_rooms, wall_at }

// A layout with no faults in its structure, and with walls crowded round its mouths and its bay.
pub fn random_layout(seed: Int) -> Layout {
  var rng = random.new(seed)
  var layout = Layout { ..two_rooms(), pairs: [], arrival: Bulk.all[rng.below(3)] }
  layout.bay = at(between(edit rng, 50, 70), between(edit rng, 10, 40))
  count = between(edit rng, 2, 5)
  while layout.pairs.size < count {
    (change, facing, width) =
      (Change.all[rng.below(6)], Direction.all[rng.below(4)], between(edit rng, 4, 16))
    if not is_allowed(change, width) { continue }
    first = random_mouth(edit rng, facing)
    twin = random_mouth(edit rng, change.redirect(opposite(facing)))
    added = pair(Letter.all[layout.pairs.size], change, first, facing, width, twin)
    tried = Layout {
      ..layout,
      pairs: layout.pairs + [added],
      obstacles: layout.obstacles + [added.gate().entry, added.gate().exit].filter_map(backing),
    }

    if fault.in_structure(tried).is_empty() { layout = tried }
  }

  for _ in 0..between(edit rng, 4, 24) {
    places = layout.ways().map(gate => gate.entry.at) + [layout.bay]
    layout.obstacles.push(random_wall(edit rng, places[rng.below(places.size)]))
    if not fault.in_structure(layout).is_empty() { _ = layout.obstacles.pop() }
  }

  layout
}

fn between(edit rng: Rng, low: Int, high: Int) -> Int { low + rng.below(high - low + 1) }

fn random_place(edit rng: Rng) -> Point { at(between(edit rng, 2, 78), between(edit rng, 2, 48)) }

// A wall that's near a place, or runs from there to an outer wall.
fn random_wall(edit rng: Rng, near: Point) -> Obstacle {
  left = (near.x + between(edit rng, -12, 10)).clamp(2, 76)
  top = (near.y + between(edit rng, -12, 10)).clamp(2, 46)
  (right, bottom) = (left + between(edit rng, 1, 2), top + between(edit rng, 1, 2))
  match rng.below(6) {
    0 => wall_at(2, top, right, bottom)
    1 => wall_at(left, 2, right, bottom)
    2 => wall_at(left, top, 78, bottom)
    3 => wall_at(left, top, right, 48)
    else => wall_at(left, top, right, bottom)
  }
}

// A place on an outer wall, on the one that divides Two Rooms, or out in the open.
fn random_mouth(edit rng: Rng, facing: Direction) -> Point {
  (place, is_outer) = (random_place(edit rng), rng.chance(0.5))
  if rng.chance(0.3) {
    return at(between(edit rng, 12, 68), between(edit rng, 12, 38))
  }

  match facing {
    :left => at(if is_outer { 78 } else { 38 }, place.y)
    :right => at(if is_outer { 2 } else { 42 }, place.y)
    :up => at(place.x, 48)
    :down => at(place.x, 2)
  }
}

// The least wall that a mouth needs, unless it's in an outer one.
fn backing(mouth: Mouth) -> Obstacle? {
  area = mouth.strip(-1)
  Obstacle.between(
    :concrete,
    area.left / meter,
    area.top / meter,
    area.right / meter,
    area.bottom / meter,
  )
}
