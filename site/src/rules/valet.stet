// The valet flies a plan with the same thrusters that a player has.
import ./chart { Plan, Spot }
import ./flight { Flight }
import ./garage { Garage }
import ./plane { Direction, Point, Rect }
import ./thrusters { Axis, Controls }

// A waypoint is reached within this many of the ship's steps.
const tolerance = 800

// A point in meters, to make for once this many gates have been taken.
data Waypoint { at: Point, gates_before: Int }

pub type Valet { waypoints: List<Waypoint>, next: Int = 0 }

pub fn Valet.new(garage: Garage, plan: Plan) -> Valet {
  var waypoints = List<Waypoint>(), gates_before = 0
  var leg = List<Spot>()
  for stop in plan.stops {
    if stop.gate is some(gate) {
      for at in corners(garage, leg) { waypoints.push(Waypoint { at, gates_before }) }

      // Aiming well inside the wall carries the ship through.
      waypoints.push(Waypoint { at: gate.entry.at.minus(gate.entry.facing.by(4)), gates_before })
      gates_before += 1
      leg.clear()
    }

    leg.push(stop.spot)
  }

  for at in corners(garage, leg) { waypoints.push(Waypoint { at, gates_before }) }
  Valet { waypoints }
}

// Thins out a path, to points that have nothing but open air in the rectangle between them.
fn corners(garage: Garage, path: [Spot]) -> List<Point> {
  var kept = [path[0].at].list()
  var swept = path[0].bounds()
  for index in 1..path.size {
    swept = enclosing(swept, path[index].bounds())
    if not garage.is_open(swept) {
      kept.push(path[index - 1].at)
      swept = enclosing(path[index - 1].bounds(), path[index].bounds())
    }
  }

  kept.push(path[path.size - 1].at)
  kept
}

fn enclosing(a: Rect, b: Rect) -> Rect {
  Rect {
    left: min(a.left, b.left),
    top: min(a.top, b.top),
    right: max(a.right, b.right),
    bottom: max(a.bottom, b.bottom),
  }
}

pub fn Valet.steer(edit self, flight: Flight) -> Controls {
  ship = flight.ship
  while @waypoints.get(@next) is some(waypoint) {
    offset = waypoint.at.times(ship.pose.bulk.steps_per_meter).minus(ship.at)
    is_there = offset.x.abs() <= tolerance and offset.y.abs() <= tolerance
    if waypoint.gates_before == flight.gates_taken.size and not is_there {
      return Controls {
        x: push(ship.pose.redirect(Direction.right).reach(offset), ship.velocity.x),
        y: push(ship.pose.redirect(Direction.down).reach(offset), ship.velocity.y),
      }
    }

    @next += 1
  }

  Controls { is_braking: true }
}

// Thrusts toward a speed from which there's still time to stop.
fn push(distance: Int, speed: Int) -> Axis {
  safe = min(F64(distance.abs()) * 5.0, F64(distance.abs()).sqrt() * 260.0)
  shortfall = (if distance < 0 { -safe } else { safe }) - F64(speed)
  if shortfall > 1_500.0 { 1 } else if shortfall < -1_500.0 { -1 } else { 0 }
}
