// One attempt at parking: a flight, the bay that it's aiming for, and whether it has counted.
import ./bay { Bay, has_whole_ship }
import ./flight { Flight }
import ./plane { meter }
import ./ship { Ship }
import ./thrusters { Controls, ticks_per_second }

// Half a meter a second.
const still_speed = meter / 2

// The ship has to stay put for this long, which leaves time for one more nudge.
pub const settling_ticks = ticks_per_second

// Adding the two axes overstates the speed, so this errs toward waiting.
pub fn is_nearly_still(ship: Ship) -> Bool {
  (ship.velocity.x.abs() + ship.velocity.y.abs()) * ship.pose.bulk.step <= still_speed
}

pub type Visit {
  pub readonly flight: Flight,
  pub readonly bay: Bay,
  pub readonly settled_ticks: Int = 0,
}
  claim 0 <= @settled_ticks <= settling_ticks
  // The count toward parking only runs while the whole ship is in the bay and nearly still.
  claim if @settled_ticks > 0 {
    ship = @flight.ship
    has_whole_ship(@bay, ship)
      and (ship.velocity.x.abs() + ship.velocity.y.abs()) * ship.pose.bulk.step <= 5_000
  }

pub fn Visit.new(flight: Flight, bay: Bay) -> Visit { Visit { flight, bay } }

pub fn Visit.is_parked(self) -> Bool { @settled_ticks == settling_ticks }

pub fn Visit.tick(edit self, controls: Controls) {
  claim if old @is_parked() { identical(self, old self) }

  // A ship that has done everything right is never kept waiting.
  claim if not old @is_parked() and not controls.is_thrusting() {
    if @bay.holds(@flight.ship) and is_nearly_still(@flight.ship) {
      @settled_ticks == old @settled_ticks + 1
    }
  }

  if @is_parked() { return }
  @flight.tick(controls)
  is_settling = @bay.holds(@flight.ship) and is_nearly_still(@flight.ship)
  @settled_ticks = if is_settling and not controls.is_thrusting() { @settled_ticks + 1 } else { 0 }
}
