// Whether a ship can fly to its bay without another gate, in any garage.
import ./bay { Bay, berth }
import ./floor { Floor }
import ./garage { Garage }
import ./ship { Ship }

// Everywhere that a ship of the bay's shape can fly to it from, without a gate. Once it's made,
// it's quick enough to ask on every frame, which a search for a route isn't.
pub type HomeStretch { floor: Floor, zone: Int }

pub fn HomeStretch.new(garage: Garage, bay: Bay) -> HomeStretch {
  floor = Floor(garage, bay.pose)
  zone = floor.zone_of(berth(garage, bay.pose, bay.center)) else panic("a ship fits its bay")
  HomeStretch { floor, zone }
}

// The ship has to have the bay's shape.
pub fn HomeStretch.has(self, ship: Ship) -> Bool { @floor.zone_of(ship) == some(@zone) }
