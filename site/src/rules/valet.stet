// The valet flies to the bay with the same thrusters that a player has.
import ./flight { Flight }
import ./plane { Direction, Point }
import ./thrusters { Axis, Controls }

// The points to fly through, in the ship's steps. There's a leg for each gate, which ends inside
// it, and then one to the bay.
pub type Legs = List<List<Point>>

// A waypoint is reached within `tolerance` of the ship's steps, and a speed is near enough within
// `leeway` steps a second. A home-made garage may leave only 250 steps to spare.
pub table Manner | tolerance: Int | leeway: F64 {
  brisk          | 800            | 1_500.0
  careful        | 200            | 700.0
}

// A point in the ship's steps, to make for once this many gates have been taken.
data Waypoint { at: Point, gates_before: Int }

pub type Valet { waypoints: List<Waypoint>, manner: Manner, next: Int = 0 }

pub fn Valet.new(legs: Legs, manner: Manner) -> Valet {
  var waypoints = List<Waypoint>()
  for gates_before, leg in legs {
    for at in leg { waypoints.push(Waypoint { at, gates_before }) }
  }

  Valet { waypoints, manner }
}

// In seconds. Crossing the whole garage takes about ten.
pub fn Valet.time_allowed(self) -> Int { 30 * @waypoints.size }

pub fn Valet.steer(edit self, flight: Flight) -> Controls {
  ship = flight.ship
  while @waypoints.get(@next) is some(waypoint) {
    offset = waypoint.at.minus(ship.at)
    is_there = offset.x.abs() <= @manner.tolerance and offset.y.abs() <= @manner.tolerance
    if waypoint.gates_before == flight.gates_taken.size and not is_there {
      return Controls {
        x: push(ship.pose.redirect(Direction.right).reach(offset), ship.velocity.x, @manner.leeway),
        y: push(ship.pose.redirect(Direction.down).reach(offset), ship.velocity.y, @manner.leeway),
      }
    }

    @next += 1
  }

  Controls { is_braking: true }
}

// Thrusts toward a speed from which there's still time to stop.
fn push(distance: Int, speed: Int, leeway: F64) -> Axis {
  safe = min(F64(distance.abs()) * 5.0, F64(distance.abs()).sqrt() * 260.0)
  shortfall = (if distance < 0 { -safe } else { safe }) - F64(speed)
  if shortfall > leeway { 1 } else if shortfall < -leeway { -1 } else { 0 }
}
