// A garage's walls and gates, and where among them a ship has room.
import ./gate { Gate }
import ./plane { Point, Rect, meter }
import ./ship { Ship }

// Every garage is this many meters across and high, counting its outer walls.
pub const width = 80
pub const height = 50

pub const interior = in_meters(2, 2, width - 2, height - 2)

pub fn in_meters(left: Int, top: Int, right: Int, bottom: Int) -> Rect {
  Rect { left: left * meter, top: top * meter, right: right * meter, bottom: bottom * meter }
}

pub type Material = concrete | parked_cars
pub data Block { material: Material, area: Rect }

pub fn wall(left: Int, top: Int, right: Int, bottom: Int) -> Block {
  Block { material: :concrete, area: in_meters(left, top, right, bottom) }
}

pub const car_length = 5
pub const car_height = 2

pub fn cars(count: Int, left: Int, floor: Int) -> Block {
  area = in_meters(left, floor - car_height, left + count * car_length, floor)
  Block { material: :parked_cars, area }
}

// `gates` has each gate twice, once for each way through it.
pub type Garage { pub readonly blocks: List<Block>, pub readonly gates: List<Gate> }

pub fn Garage.new(blocks: [Block], gates: [Gate]) -> Garage {
  claim every gate in gates { result.gates.has(gate) and result.gates.has(gate.reversed()) }

  Garage { blocks, gates: gates + gates.map(gate => gate.reversed()) }
}

pub fn Garage.is_open(self, box: Rect) -> Bool {
  claim if result {
    every point: Point {
      if box.surrounds(point) {
        interior.surrounds(point) and every block in @blocks { not block.area.surrounds(point) }
      }
    }
  }

  interior.contains(box) and not @blocks.any(block => block.area.overlaps(box))
}

// The gate that the ship is partway into. A gate that can't resize it is shut, like a wall.
pub fn Garage.doorway(self, ship: Ship) -> Gate? {
  claim if result is some(gate) { @gates.has(gate) and gate.entry.is_around(ship.bounds()) }

  bounds = ship.bounds()
  @gates.first_where(gate => {
    gate.entry.is_around(bounds)
      and gate.entry.distance_to(ship.center()) >= 0
      and ship.pose.after(gate.change) is not none
  })
}

// A ship that's partway through a gate is in two places, and needs room in both.
pub fn Garage.has_room_for(self, ship: Ship) -> Bool {
  gate = @doorway(ship) else return @is_open(ship.bounds())
  beyond = gate.carry(ship) else return false
  @is_open(gate.entry.front_of(ship.bounds())) and @is_open(gate.exit.front_of(beyond.bounds()))
}
