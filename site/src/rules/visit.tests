import ./bay { Clearance }
import ./garage { Garage }
import ./gate { Gate, Mouth }
import ./plane { Point }
import ./pose { Bulk, Pose }

const center = Point { x: 40, y: 25 }
const fitting = Pose { bulk: :large, is_mirrored: true }

fn large_mirrored_bay() -> Bay {
  mouth = Mouth { at: Point { x: 78, y: 13 }, facing: :left, width: 8 }
  route = [Gate(:a, :mirror, mouth, Point {}), Gate(:b, :grow, mouth, Point {})]
  Bay.along(Pose {}, route, center) else panic("both gates are open")
}

fn parks_within(ticks: Int, ship: Ship, controls: Controls = Controls {}) -> Bool {
  var visit = Visit(Flight(Garage([], []), ship), large_mirrored_bay())
  for _ in 0..ticks { visit.tick(controls) }
  visit.is_parked()
}

test "a ship that fits is parked after a second of keeping still" {
  expect not parks_within(119, Ship.resting(fitting, center))
  expect parks_within(120, Ship.resting(fitting, center))
}

test "the wrong shape never parks, even one with room to spare" {
  pose = each(
    Pose { bulk: :large },
    Pose { bulk: :small, is_mirrored: true },
    Pose { ..fitting, roof: :down },
  )
  expect not parks_within(500, Ship.resting(pose, center))
}

test "a ship may touch the line, but not cross it" {
  ship = Ship.resting(fitting, center)
  expect parks_within(120, ship.moved(Point { x: 2_500, y: -2_500 }))
  expect not parks_within(500, ship.moved(Point { x: 2_501 }))
}

test "drifting through the bay, or thrusting in it, doesn't count" {
  ship = Ship.resting(fitting, center)
  expect not parks_within(500, Ship { ..ship, velocity: Point { x: 20_000 } })
  expect not parks_within(120, ship, controls: Controls { y: 1, is_braking: true })
}

test "a ship that drifts diagonally at 0.48 m/s isn't kept waiting" {
  ship = Ship { ..Ship.resting(fitting, center), velocity: Point { x: 850, y: 850 } }
  expect parks_within(120, ship) and not parks_within(119, ship)
}

test "exactly 0.5 m/s is nearly still, and any more isn't, at each size and on any course" {
  (bulk, tenth) = each((Bulk.small, 1_000), (Bulk.medium, 500), (Bulk.large, 250))
  (x, y) = each((5, 0), (3, 4), (4, -3), (0, -5))
  ship = Ship { pose: Pose { bulk }, at: Point {}, velocity: Point { x, y }.times(tenth) }
  expect is_nearly_still(ship)
  expect not is_nearly_still(Ship { ..ship, velocity: ship.velocity.plus(Point { x: 1 }) })
}

test "clearance is measured on each side" {
  // The bay leaves 1 m all round, and this ship is 1 m right of its center and 2 m below it.
  expect large_mirrored_bay().clearance(Ship.resting(fitting, Point { x: 41, y: 27 }))
    == Clearance { left: 20_000, right: 0, top: 30_000, bottom: -10_000 }
}
