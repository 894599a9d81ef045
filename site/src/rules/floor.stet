// Where a ship with one footprint has room, at every quarter of a meter.
//
// That misses nothing. Walls and posts are at whole meters, so there's a quarter-meter mark between
// any two lines along which a ship could graze them, even as they're seen through a gate that halves
// them. No mark is on such a line, and a ship that's at one has at least 250 of its steps to spare.
import ./garage { Garage, interior }
import ./gate { Gate }
import ./plane { Direction, Point, Rect, meter }
import ./pose { Pose }
import ./ship { Ship }

const marks_per_meter = 4
const spacing = meter / marks_per_meter
const columns = garage.width * marks_per_meter
const rows = garage.height * marks_per_meter

pub fn ship_at(mark: Point, pose: Pose) -> Ship {
  Ship { pose, at: mark.times(spacing / pose.bulk.step) }
}

// The nearest mark that's neither below the ship's center nor to its right.
pub fn mark_before(ship: Ship) -> Point {
  Point { x: ship.center().x / spacing, y: ship.center().y / spacing }
}

// A straight line of marks that leads out of a mouth. The first is just in front of the mouth's line,
// and at the last the ship is wholly out.
pub data Lane { first: Point, facing: Direction, length: Int }

// The lanes by which a ship can go into a gate, from the middle of the mouth outward.
pub fn lanes(gate: Gate, pose: Pose) -> List<Lane> {
  if pose.after(gate.change) is none { return [] }
  porch = gate.entry.porch(pose) else return []
  facing = gate.entry.facing
  (depth, breadth) = if facing.is_sideways() {
    (porch.width(), porch.height())
  } else {
    (porch.height(), porch.width())
  }

  middle = gate.entry.at.times(marks_per_meter).plus(facing.by(1))
  List.filled_by(breadth / 2 / spacing * 2 + 1, i => Lane {
    first: middle.plus(facing.along().by(if i % 2 == 0 { i / 2 } else { -(i + 1) / 2 })),
    facing,
    length: depth / spacing + 1,
  })
}

const no_room = -1
const unnumbered = 0

// Two marks have the same zone if a ship can fly between them without taking a gate.
pub type Floor { zones: List<Int> }

fn index_of(mark: Point) -> Int { mark.y * columns + mark.x }
fn mark_of(index: Int) -> Point { Point { x: index % columns, y: index / columns } }

const neighbors = [-columns, 1, columns, -1]

// Every mouth has to be set in a wall, with open air in front of it.
pub fn Floor.new(garage: Garage, pose: Pose) -> Floor {
  var floor = Floor { zones: List.filled(columns * rows, no_room) }
  half = ship_at(Point {}, pose).bounds().bottom_right()
  floor.paint(interior.top_left().plus(half), interior.bottom_right().minus(half), unnumbered)
  for block in garage.blocks {
    floor.paint(block.area.top_left().minus(half), block.area.bottom_right().plus(half), no_room)
  }

  // A ship that's partway into a gate can shift sideways there, and get round what's in front of it.
  for lane in garage.gates.flat_map(gate => lanes(gate, pose)) {
    for depth in 0..lane.length - 1 {
      mark = lane.first.plus(lane.facing.by(depth))
      if garage.has_room_for(ship_at(mark, pose)) { floor.zones[index_of(mark)] = unnumbered }
    }
  }

  var count = 0
  for index in 0..floor.zones.size {
    if floor.zones[index] != unnumbered { continue }
    count += 1
    floor.flood(index, count)
  }

  floor
}

// Sets every mark between two corners, which are in the garage's own lengths.
fn Floor.paint(edit self, from: Point, to: Point, zone: Int) {
  left = max(from.x.ceil_div(spacing), 0)
  right = min(to.x / spacing + 1, columns)
  for y in max(from.y.ceil_div(spacing), 0)..min(to.y / spacing + 1, rows) {
    @zones[y * columns + left..y * columns + right].fill(zone)
  }
}

fn Floor.flood(edit self, start: Int, zone: Int) {
  var waiting = [start].list()
  @zones[start] = zone
  while waiting.pop() is some(index) {
    for step in neighbors {
      if @zones[index + step] != unnumbered { continue }
      @zones[index + step] = zone
      waiting.push(index + step)
    }
  }
}

// It's none where the ship has no room.
pub fn Floor.zone_at(self, mark: Point) -> Int? {
  zone = @zones[index_of(mark)]
  if zone == no_room { none } else { zone }
}

// A mark that the ship can drift to without touching anything. It's none if the ship has no room.
pub fn Floor.mark_by(self, ship: Ship) -> Point? {
  corner = mark_before(ship)
  [Point {}, Point { x: 1 }, Point { y: 1 }, Point { x: 1, y: 1 }]
    .map(offset => corner.plus(offset))
    .first_where(mark => @zone_at(mark) is not none)
}
