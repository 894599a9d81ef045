// Where a ship with one footprint has room, at every quarter of a meter.
//
// That misses nothing. Walls and posts are at whole meters, so there's a quarter-meter mark between
// any two lines along which a ship could graze them, even as they're seen through a gate that
// halves them. No mark is on such a line, and a ship that's at one has at least 250 of its steps to
// spare.
import ./garage { Garage, interior }
import ./gate { Gate, Mouth }
import ./plane { Direction, Point, Rect, meter }
import ./pose { Pose }
import ./ship { Ship }

const marks_per_meter = 4
const spacing = meter / marks_per_meter
const columns = garage.width * marks_per_meter
const rows = garage.height * marks_per_meter

pub fn ship_at(mark: Point, pose: Pose) -> Ship {
  Ship { pose, at: mark.times(spacing / pose.bulk.step) }
}

// The nearest mark that's neither below the ship's center nor to its right.
pub fn mark_before(ship: Ship) -> Point {
  Point { x: ship.center().x / spacing, y: ship.center().y / spacing }
}

// A straight line of marks that leads out of a mouth. The first is just in front of the mouth's
// line, and at the last the ship is wholly out.
pub data Lane { first: Point, facing: Direction, length: Int }

// The lane that leads out from a mark on a mouth's line.
pub fn Lane.new(mouth: Mouth, pose: Pose, threshold: Point) -> Lane {
  half = ship_at(Point {}, pose).bounds().bottom_right()
  nose = if mouth.facing.is_sideways() { half.x } else { half.y }
  Lane {
    first: threshold.plus(mouth.facing.by(1)),
    facing: mouth.facing,
    length: nose.ceil_div(spacing),
  }
}

// The lanes by which a ship can go into a gate, from the middle of the mouth outward.
pub fn lanes(gate: Gate, pose: Pose) -> List<Lane> {
  if pose.after(gate.change) is none { return [] }
  porch = gate.entry.porch(pose) else return []
  breadth = if gate.entry.facing.is_sideways() { porch.height() } else { porch.width() }
  middle = gate.entry.at.times(marks_per_meter)
  List.filled_by(breadth / 2 / spacing * 2 + 1, i => {
    offset = if i % 2 == 0 { i / 2 } else { -(i + 1) / 2 }
    Lane(gate.entry, pose, middle.plus(gate.entry.facing.along().by(offset)))
  })
}

const no_room = -1
const unnumbered = 0

// Two marks have the same zone if a ship can fly between them without taking a gate.
pub type Floor { zones: List<Int> }

fn index_of(mark: Point) -> Int { mark.y * columns + mark.x }
fn mark_of(index: Int) -> Point { Point { x: index % columns, y: index / columns } }

const neighbors = [-columns, 1, columns, -1]

// Every mouth has to be set in a wall, with open air in front of it.
pub fn Floor.new(garage: Garage, pose: Pose) -> Floor {
  var floor = Floor { zones: List.filled(columns * rows, no_room) }
  half = ship_at(Point {}, pose).bounds().bottom_right()
  floor.paint(interior.top_left().plus(half), interior.bottom_right().minus(half), unnumbered)
  for block in garage.blocks {
    floor.paint(block.area.top_left().minus(half), block.area.bottom_right().plus(half), no_room)
  }

  // A ship that's partway into a gate can shift sideways there, and get round what's in front of
  // it.
  for lane in garage.gates.flat_map(gate => lanes(gate, pose)) {
    for depth in 0..lane.length - 1 {
      mark = lane.first.plus(lane.facing.by(depth))
      if garage.has_room_for(ship_at(mark, pose)) { floor.zones[index_of(mark)] = unnumbered }
    }
  }

  var count = 0
  for index in 0..floor.zones.size {
    if floor.zones[index] != unnumbered { continue }
    count += 1
    floor.flood(index, count)
  }

  floor
}

// Sets every mark between two corners, which are in the garage's own lengths.
fn Floor.paint(edit self, from: Point, to: Point, zone: Int) {
  left = max(from.x.ceil_div(spacing), 0)
  right = min(to.x / spacing + 1, columns)
  for y in max(from.y.ceil_div(spacing), 0)..min(to.y / spacing + 1, rows) {
    @zones[y * columns + left..y * columns + right].fill(zone)
  }
}

fn Floor.flood(edit self, start: Int, zone: Int) {
  var waiting = [start].list()
  @zones[start] = zone
  while waiting.pop() is some(index) {
    for step in neighbors {
      if @zones[index + step] != unnumbered { continue }
      @zones[index + step] = zone
      waiting.push(index + step)
    }
  }
}

// It's none where the ship has no room.
pub fn Floor.zone_at(self, mark: Point) -> Int? {
  zone = @zones[index_of(mark)]
  if zone == no_room { none } else { zone }
}

// A mark that the ship can drift to without touching anything. It's none if the ship has no room.
pub fn Floor.mark_by(self, ship: Ship) -> Point? {
  corner = mark_before(ship)

  // The last four are for a ship that's right on the line of a mouth that faces left, or up.
  [(0, 0), (1, 0), (0, 1), (1, 1), (-1, 0), (-1, 1), (0, -1), (1, -1)]
    .map(((x, y)) => corner.plus(Point { x, y }))
    .first_where(mark => @zone_at(mark) is not none)
}

pub fn Floor.zone_of(self, ship: Ship) -> Int? { @zone_at(try @mark_by(ship)) }

// The furthest that a ship can get straight out of a mouth, from the start of a lane to its end.
pub fn Floor.way_out(self, lane: Lane) -> Point {
  var depth = 0
  while depth + 1 < lane.length
      and @zone_at(lane.first.plus(lane.facing.by(depth + 1))) is not none {
    depth += 1
  }

  lane.first.plus(lane.facing.by(depth))
}

// The corners of a path between two marks in one zone. A ship has room anywhere in the rectangle
// between one corner and the next.
pub fn Floor.corners(self, from: Point, to: Point) -> List<Point> {
  toward_goal = @steps_toward(index_of(to), index_of(from))
  var kept = [from].list(), here = from
  while here != to {
    next = mark_of(index_of(here) + toward_goal[index_of(here)])
    corner = kept[kept.size - 1]
    edge = if next.x == here.x {
      Point { ..next, x: corner.x }
    } else {
      Point { ..next, y: corner.y }
    }

    if not @is_clear(Rect.between(next, edge)) { kept.push(here) }
    here = next
  }

  kept + [to]
}

// The step from each mark that leads to `goal` soonest. The search stops once it has reached
// `start`.
fn Floor.steps_toward(self, goal: Int, start: Int) -> List<Int> {
  var steps = List.filled(@zones.size, 0), waiting = Deque<Int>()
  var index = goal
  while index != start {
    for step in neighbors {
      if @zones[index + step] == no_room or steps[index + step] != 0 { continue }
      steps[index + step] = -step
      waiting.push_back(index + step)
    }

    index = waiting.pop_front() else panic("the marks are in one zone")
  }

  steps
}

fn Floor.is_clear(self, marks: Rect) -> Bool {
  every y in marks.top..=marks.bottom {
    every x in marks.left..=marks.right { @zone_at(Point { x, y }) is not none }
  }
}
