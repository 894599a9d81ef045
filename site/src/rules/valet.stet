// The valet flies a plan with the same thrusters that a player has.
import ./chart { Plan, Spot }
import ./flight { Flight }
import ./garage { Garage }
import ./plane { Direction, Point, Rect }
import ./pose { Pose }
import ./thrusters { Axis, Controls }

// A waypoint is reached within `tolerance` of the ship's steps, and a speed is near enough within
// `leeway` steps a second. A home-made garage may leave only 250 steps to spare.
table Manner | tolerance: Int | leeway: F64 {
  brisk      | 800            | 1_500.0
  careful    | 200            | 700.0
}

// A point in the ship's steps, to make for once this many gates have been taken.
data Waypoint { at: Point, gates_before: Int }

pub type Valet { waypoints: List<Waypoint>, manner: Manner, next: Int = 0 }

pub fn Valet.new(garage: Garage, plan: Plan) -> Valet {
  var legs = List<List<Point>>()
  var leg = List<Spot>()
  for stop in plan.stops {
    if stop.gate is some(gate) {
      // Aiming well inside the wall carries the ship through.
      inside = gate.entry.at.minus(gate.entry.facing.by(4))
      legs.push(in_steps(corners(garage, leg) + [inside], leg[0].pose))
      leg.clear()
    }

    leg.push(stop.spot)
  }

  legs.push(in_steps(corners(garage, leg), plan.pose))
  along(legs, :brisk)
}

pub fn Valet.careful(legs: [List<Point>]) -> Valet { along(legs, :careful) }

fn along(legs: [List<Point>], manner: Manner) -> Valet {
  var waypoints = List<Waypoint>()
  for gates_before, leg in legs {
    for at in leg { waypoints.push(Waypoint { at, gates_before }) }
  }

  Valet { waypoints, manner }
}

fn in_steps(meters: [Point], pose: Pose) -> List<Point> {
  meters.map(at => at.times(pose.bulk.steps_per_meter))
}

// In seconds. Crossing the whole garage takes about ten.
pub fn Valet.time_allowed(self) -> Int { 30 * @waypoints.size }

// Thins out a path, to points that have nothing but open air in the rectangle between them.
fn corners(garage: Garage, path: [Spot]) -> List<Point> {
  var kept = [path[0].at].list()
  var swept = path[0].bounds()
  for index in 1..path.size {
    swept = enclosing(swept, path[index].bounds())
    if not garage.is_open(swept) {
      kept.push(path[index - 1].at)
      swept = enclosing(path[index - 1].bounds(), path[index].bounds())
    }
  }

  kept.push(path[path.size - 1].at)
  kept
}

fn enclosing(a: Rect, b: Rect) -> Rect {
  Rect {
    left: min(a.left, b.left),
    top: min(a.top, b.top),
    right: max(a.right, b.right),
    bottom: max(a.bottom, b.bottom),
  }
}

pub fn Valet.steer(edit self, flight: Flight) -> Controls {
  ship = flight.ship
  while @waypoints.get(@next) is some(waypoint) {
    offset = waypoint.at.minus(ship.at)
    is_there = offset.x.abs() <= @manner.tolerance and offset.y.abs() <= @manner.tolerance
    if waypoint.gates_before == flight.gates_taken.size and not is_there {
      return Controls {
        x: push(ship.pose.redirect(Direction.right).reach(offset), ship.velocity.x, @manner.leeway),
        y: push(ship.pose.redirect(Direction.down).reach(offset), ship.velocity.y, @manner.leeway),
      }
    }

    @next += 1
  }

  Controls { is_braking: true }
}

// Thrusts toward a speed from which there's still time to stop.
fn push(distance: Int, speed: Int, leeway: F64) -> Axis {
  safe = min(F64(distance.abs()) * 5.0, F64(distance.abs()).sqrt() * 260.0)
  shortfall = (if distance < 0 { -safe } else { safe }) - F64(speed)
  if shortfall > leeway { 1 } else if shortfall < -leeway { -1 } else { 0 }
}
