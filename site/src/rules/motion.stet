// What one move does to a ship. A flight's tick is proved to be two of these, and nothing else.
import ./garage { Garage }
import ./gate { Gate }
import ./plane { Point }
import ./room { distance_to_go, is_between_posts, is_in_ship, is_partway_into }
import ./ship { Ship }

// The move is along one axis, and is under a twentieth of the ship's height.
pub fn is_short(steps: Point) -> Bool {
  (steps.x == 0 or steps.y == 0) and -1_000 <= steps.x <= 1_000 and -1_000 <= steps.y <= 1_000
}

// The ship's center goes from in front of a mouth that isn't shut to behind it, between its posts.
spec fn crosses(gate: Gate, from: Ship, to: Ship) -> Bool {
  from.pose.after(gate.change) is not none
    and is_between_posts(gate.entry, from)
    and distance_to_go(gate.entry, from) >= 0
    and distance_to_go(gate.entry, to) < 0
}

pub data Move { ship: Ship, gate: Gate? = none, is_blocked: Bool = false }

// Only claims call this. Keep it apart from the flight's code, which it checks.
pub fn attempt(garage: Garage, ship: Ship, steps: Point) -> Move {
  claim if result.gate is none and not result.is_blocked { result.ship == ship.moved(steps) }

  moved = ship.moved(steps)
  gate = gate_crossed(garage, ship, steps)
  arrived = if gate is some(way) { way.carry(moved) } else { some(moved) }
  if arrived is some(there) and garage.has_room_for(there) { return Move { ship: there, gate } }
  Move { ship, is_blocked: true }
}

fn gate_crossed(garage: Garage, ship: Ship, steps: Point) -> Gate? {
  claim if result is some(gate) {
    garage.gates.has(gate) and crosses(gate, ship, ship.moved(steps))
  }

  claim every gate in garage.gates {
    if is_short(steps) and crosses(gate, ship, ship.moved(steps)) { result == some(gate) }
  }

  moved = ship.moved(steps)
  way = try garage.doorway(ship)
  if way.entry.distance_to(moved.center()) < 0 { way } else { none }
}

// Whatever the ship passes over on the way, it covers before or after. So it can't jump a wall.
pub proof fn a_short_move_skips_nothing(ship: Ship, steps: Point, partway: Point, x: Int, y: Int) {
  require is_short(steps)
  require min(0, steps.x) <= partway.x <= max(0, steps.x)
  require min(0, steps.y) <= partway.y <= max(0, steps.y)

  claim if is_in_ship(ship.moved(partway), x, y) {
    is_in_ship(ship, x, y) or is_in_ship(ship.moved(steps), x, y)
  }
}

// After a crossing, the opposite move is never blocked, and puts the ship back exactly as it was.
// One that began right on the line only gets back to the line, which is the same place as seen from
// the other mouth.
pub proof fn the_opposite_move_undoes_a_crossing(garage: Garage, ship: Ship, steps: Point) {
  require is_short(steps) and garage.has_room_for(ship)

  spec there = attempt(garage, ship, steps)
  spec back = attempt(garage, there.ship, steps.times(-1))
  claim if there.gate is some(gate) and distance_to_go(gate.entry, ship) > 0 {
    back == Move { ship, gate: gate.reversed() }
  }

  claim if there.gate is some(gate) and distance_to_go(gate.entry, ship) == 0 {
    not back.is_blocked and gate.carry(ship) == some(back.ship)
  }

  if there.gate is some(gate) {
    returning = there.ship.moved(steps.times(-1))
    prove garage.gates.has(gate) and crosses(gate, ship, ship.moved(steps))
    a_crossing_can_be_reversed(gate, ship, steps, there.ship)
    prove garage.gates.has(gate.reversed())
    if distance_to_go(gate.entry, ship) > 0 {
      prove crosses(gate.reversed(), there.ship, returning)
      prove gate_crossed(garage, there.ship, steps.times(-1)) == some(gate.reversed())
    } else {
      prove gate.carry(ship) == some(returning)
      on_the_line_both_mouths_have_room(garage, gate, ship, returning)
      prove garage.doorway(there.ship) == some(gate.reversed())
      prove gate_crossed(garage, there.ship, steps.times(-1)) is none
    }
  }
}

proof fn a_crossing_can_be_reversed(gate: Gate, ship: Ship, steps: Point, carried: Ship) {
  require is_short(steps)
  require gate.carry(ship.moved(steps)) == some(carried) and crosses(gate, ship, ship.moved(steps))

  spec returning = carried.moved(steps.times(-1))
  claim gate.reversed().carry(returning) == some(ship) and gate.carry(ship) == some(returning)
  claim is_partway_into(gate.reversed(), carried)
  claim if distance_to_go(gate.entry, ship) > 0 { crosses(gate.reversed(), carried, returning) }
}

proof fn on_the_line_both_mouths_have_room(garage: Garage, gate: Gate, ship: Ship, twin: Ship) {
  require garage.gates.has(gate) and garage.has_room_for(ship) and gate.carry(ship) == some(twin)
  require is_between_posts(gate.entry, ship) and distance_to_go(gate.entry, ship) == 0

  claim distance_to_go(gate.exit, twin) == 0 and garage.has_room_for(twin)

  prove is_partway_into(gate, ship)
  prove garage.doorway(ship) == some(gate)

  room.a_ship_in_one_mouth_is_in_both(gate, ship)
  prove distance_to_go(gate.exit, twin) == 0
  prove gate.reversed().carry(twin) == some(ship)
  prove is_partway_into(gate.reversed(), twin)
}
