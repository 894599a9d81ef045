// A garage's walls and gates, and where among them a ship has room.
import ./gate { Gate }
import ./plane { Point, Rect }
import ./pose { Pose, footprints }
import ./room {
  are_exclusive, has_speck, is_air, is_all_air, is_partway_into, is_wholly_in_air, shows_at,
  shows_in_air,
}
import ./ship { Ship }

// Every garage is this many meters across and high, counting its outer walls.
pub const width = 80
pub const height = 50

// The floor is what the outer walls leave. These are its edges in meters, and `interior` is the
// same in the garage's own lengths.
pub const floor_left = 2
pub const floor_top = 2
pub const floor_right = width - 2
pub const floor_bottom = height - 2

pub const interior = Rect.from_meters(floor_left, floor_top, floor_right, floor_bottom)

pub type Material = concrete | parked_cars

pub data Block { material: Material, area: Rect }
  where area.left < area.right and area.top < area.bottom

pub fn wall(left: Int, top: Int, right: Int, bottom: Int) -> Block {
  Block { material: :concrete, area: Rect.from_meters(left, top, right, bottom) }
}

pub const car_length = 5
pub const car_height = 2

pub fn cars(count: Int, left: Int, floor: Int) -> Block {
  area = Rect.from_meters(left, floor - car_height, left + count * car_length, floor)
  Block { material: :parked_cars, area }
}

// `gates` has each gate twice, once for each way through it.
pub type Garage { pub readonly blocks: List<Block>, pub readonly gates: List<Gate> }
  claim every gate in @gates { @gates.has(gate.reversed()) }
  // No ship can be partway into two gates, so their order never decides which it takes.
  claim every a in @gates {
    every b in @gates { a == b or are_exclusive(a, b) }
  }

pub fn Garage.new(blocks: [Block], gates: [Gate]) -> Garage {
  claim every gate in gates { result.gates.has(gate) and result.gates.has(gate.reversed()) }
  claim result.gates.size == 2 * gates.size and result.blocks == blocks

  both_ways = gates + gates.map(gate => gate.reversed())
  if not both_ways.all(a => both_ways.all(b => a == b or are_apart(a, b))) {
    panic("two mouths are too close together")
  }

  Garage { blocks, gates: both_ways }
}

// This goes by the mouths alone, whatever walls are between them.
pub fn are_apart(a: Gate, b: Gate) -> Bool {
  claim result == are_exclusive(a, b)

  footprints.all(pose => are_apart_for(a, b, pose))
}

fn are_apart_for(a: Gate, b: Gate, pose: Pose) -> Bool {
  claim result == every ship: Ship {
    not (has_footprint(ship, pose) and is_partway_into(a, ship) and is_partway_into(b, ship))
  }

  if pose.after(a.change) is none or pose.after(b.change) is none { return true }
  first = a.entry.porch(pose) else return true
  second = b.entry.porch(pose) else return true

  // If they meet, a ship can be at the top left corner of what they share.
  spec corner = Point {
    x: max(first.left, second.left) / pose.bulk.step,
    y: max(first.top, second.top) / pose.bulk.step,
  }

  prove if first.meets(second) {
    is_partway_into(a, Ship { pose, at: corner }) and is_partway_into(b, Ship { pose, at: corner })
  }

  not first.meets(second)
}

spec fn has_footprint(ship: Ship, pose: Pose) -> Bool {
  ship.pose.bulk == pose.bulk and ship.pose.roof.is_sideways() == pose.roof.is_sideways()
}

pub fn Garage.is_open(self, box: Rect) -> Bool {
  claim if box.left < box.right and box.top < box.bottom { result == is_all_air(self, box) }
  claim if result {
    every point: Point {
      if box.surrounds(point) {
        interior.surrounds(point) and every block in @blocks { not block.area.surrounds(point) }
      }
    }
  }

  // If any speck is out of place, so is a corner of the box, or of its overlap with a block.
  prove if box.left < box.right and box.top < box.bottom and is_all_air(self, box) {
    is_air(self, box.left, box.top)
      and is_air(self, box.right - 1, box.bottom - 1)
      and every block in @blocks {
        (x, y) = (max(box.left, block.area.left), max(box.top, block.area.top))
        if has_speck(box, x, y) { is_air(self, x, y) }
      }
  }

  interior.contains(box) and not @blocks.any(block => block.area.overlaps(box))
}

// The gate that the ship is partway into. A gate that can't resize it is shut, like a wall.
pub fn Garage.doorway(self, ship: Ship) -> Gate? {
  claim if result is some(gate) { @gates.has(gate) and gate.entry.is_around(ship.bounds()) }
  claim if result is some(gate) { is_partway_into(gate, ship) }
  claim every gate in @gates {
    if is_partway_into(gate, ship) { result == some(gate) }
  }

  bounds = ship.bounds()
  @gates.first_where(gate => {
    gate.entry.is_around(bounds)
      and gate.entry.distance_to(ship.center()) >= 0
      and ship.pose.after(gate.change) is not none
  })
}

// The ship's bounds, less any of it that has gone into a gate.
pub fn Garage.what_shows(self, ship: Ship) -> Rect {
  claim result.left < result.right and result.top < result.bottom
  claim every x: Int {
    every y: Int { has_speck(result, x, y) == shows_at(self, ship, x, y) }
  }

  gate = @doorway(ship) else return ship.bounds()
  gate.entry.front_of(ship.bounds())
}

// A ship that's partway through a gate is in two places, and needs room in both.
pub fn Garage.has_room_for(self, ship: Ship) -> Bool {
  claim if @doorway(ship) is none { result == is_wholly_in_air(self, ship) }
  claim if @doorway(ship) is some(way) {
    way.carry(ship) is some(twin)
      and result == (shows_in_air(self, way.entry, ship) and shows_in_air(self, way.exit, twin))
  }

  gate = @doorway(ship) else return @is_open(ship.bounds())
  beyond = gate.carry(ship) else return false
  proof room.a_ship_in_one_mouth_is_in_both(gate, ship)
  proof room.its_front_is_what_shows(self, gate.entry, ship)
  proof room.its_front_is_what_shows(self, gate.exit, beyond)
  @is_open(gate.entry.front_of(ship.bounds())) and @is_open(gate.exit.front_of(beyond.bounds()))
}
