// One attempt at parking: a flight, the bay that it's aiming for, and whether it has counted.
import ./bay { Bay, has_whole_ship }
import ./flight { Flight, standing }
import ./gate { Gate }
import ./plane { Point, meter }
import ./pose { inverse }
import ./room { has_speck, is_at_mouth, shows_at }
import ./ship { Ship }
import ./thrusters { Controls, ticks_per_second }

// Half a meter a second.
const still_speed = meter / 2

// The ship has to stay put for this long, which leaves time for one more nudge.
pub const settling_ticks = ticks_per_second

// What it means to be nearly still: two seconds at this speed would cover a meter at most.
spec fn is_within_speed_limit(ship: Ship) -> Bool {
  (x, y) = (2 * ship.velocity.x, 2 * ship.velocity.y)
  x * x + y * y <= ship.pose.bulk.steps_per_meter * ship.pose.bulk.steps_per_meter
}

pub fn is_nearly_still(ship: Ship) -> Bool {
  claim result == is_within_speed_limit(ship)

  limit = still_speed / ship.pose.bulk.step
  ship.velocity.x * ship.velocity.x + ship.velocity.y * ship.velocity.y <= limit * limit
}

pub type Visit {
  pub readonly flight: Flight,
  pub readonly bay: Bay,
  pub readonly settled_ticks: Int = 0,
}
  claim 0 <= @settled_ticks <= settling_ticks
  // The count toward parking only runs while the whole ship is in the bay and nearly still.
  claim if @settled_ticks > 0 {
    has_whole_ship(@bay, @flight.ship) and is_within_speed_limit(@flight.ship)
  }

pub fn Visit.new(flight: Flight, bay: Bay) -> Visit {
  claim result.flight == flight and result.bay == bay and result.settled_ticks == 0

  Visit { flight, bay }
}

pub fn Visit.is_parked(self) -> Bool {
  claim result == (@settled_ticks >= ticks_per_second)

  @settled_ticks == settling_ticks
}

// Whether any of the ship is within the bay's outermost edges.
pub fn Visit.is_over_bay(self) -> Bool {
  claim result == any x: Int {
    any y: Int {
      has_speck(@bay.bounds(), x, y) and shows_at(@flight.garage, @flight.ship, x, y)
    }
  }

  paint = @bay.bounds()
  showing = @flight.garage.what_shows(@flight.ship)

  // If they overlap, they share the speck at the overlap's top left corner.
  spec left = max(paint.left, showing.left)
  spec top = max(paint.top, showing.top)
  prove paint.overlaps(showing) == (has_speck(paint, left, top) and has_speck(showing, left, top))
  paint.overlaps(showing)
}

pub fn Visit.tick(edit self, controls: Controls) {
  claim if old @is_parked() { identical(self, old self) }
  claim if not old @is_parked() { @flight == (old @flight).ticked(controls) }
  claim identical(@bay, old @bay)

  // A ship that has done everything right is never kept waiting, and any other starts again.
  claim if not old @is_parked() {
    is_right = controls.x == 0
      and controls.y == 0
      and has_whole_ship(@bay, @flight.ship)
      and is_within_speed_limit(@flight.ship)
    @settled_ticks == if is_right { old @settled_ticks + 1 } else { 0 }
  }

  if @is_parked() { return }
  @flight.tick(controls)
  is_settling = @bay.holds(@flight.ship) and is_nearly_still(@flight.ship)
  @settled_ticks = if is_settling and not controls.is_thrusting() { @settled_ticks + 1 } else { 0 }
}

// What came of asking for a tow.
pub type Tow = took_back(Gate) | no_gate | already_parked

pub fn Visit.tow(edit self) -> Tow {
  spec latest = standing(old @flight.gates_taken).last()
  claim match result {
    :already_parked => old @is_parked() and identical(self, old self)
    :no_gate => not old @is_parked() and latest is none and identical(self, old self)
    :took_back(gate) => not old @is_parked()
      and latest == some(gate)
      and @flight.gates_taken == old @flight.gates_taken + [gate.reversed()]
      and (old @flight.ship.pose).after(inverse(gate.change)) == some(@flight.ship.pose)
      and @flight.ship.velocity == Point {}
      and is_at_mouth(gate.entry, @flight.ship)
      and @settled_ticks == 0
  }

  // It never takes a gate or a scrape off the ticket, and it adds no scrape.
  claim @flight.gates_taken[..(old @flight.gates_taken).size] == old @flight.gates_taken
  claim @flight.scrapes == old @flight.scrapes
  claim identical(@bay, old @bay) and identical(@flight.garage, old @flight.garage)

  if @is_parked() { return :already_parked }
  gate = @flight.tow() else return :no_gate
  @settled_ticks = 0
  :took_back(gate)
}
