// What one move does to a ship. A flight's tick is proved to be two of these, and nothing else.
import ./garage { Garage }
import ./gate { Gate }
import ./plane { Point }
import ./room { distance_to_go, is_between_posts, is_partway_into }
import ./ship { Ship }

// The move is along one axis, and is under a twentieth of the ship's height.
pub fn is_short(steps: Point) -> Bool {
  (steps.x == 0 or steps.y == 0) and -1_000 <= steps.x <= 1_000 and -1_000 <= steps.y <= 1_000
}

// The ship's center goes from in front of a mouth that isn't shut to behind it, between its posts.
spec fn crosses(gate: Gate, from: Ship, to: Ship) -> Bool {
  from.pose.after(gate.change) is not none
    and is_between_posts(gate.entry, from)
    and distance_to_go(gate.entry, from) >= 0
    and distance_to_go(gate.entry, to) < 0
}

pub data Move { ship: Ship, gate: Gate? = none, is_blocked: Bool = false }

// Only claims and tests call this. Keep it apart from the flight's code, which it checks.
pub fn attempt(garage: Garage, ship: Ship, steps: Point) -> Move {
  moved = ship.moved(steps)
  gate = gate_crossed(garage, ship, steps)
  arrived = if gate is some(way) { way.carry(moved) } else { some(moved) }
  if arrived is some(there) and garage.has_room_for(there) { return Move { ship: there, gate } }
  Move { ship, is_blocked: true }
}

fn gate_crossed(garage: Garage, ship: Ship, steps: Point) -> Gate? {
  claim if result is some(gate) {
    garage.gates.has(gate) and crosses(gate, ship, ship.moved(steps))
  }

  claim every gate in garage.gates {
    if is_short(steps) and crosses(gate, ship, ship.moved(steps)) { result == some(gate) }
  }

  moved = ship.moved(steps)
  way = try garage.doorway(ship)
  if way.entry.distance_to(moved.center()) < 0 { way } else { none }
}
