// The reserved bay, which is the ship's outline after a sequence of gates, with a margin round it.
import ./flight { pose_after }
import ./garage { Garage }
import ./gate { Gate }
import ./plane { Point, Rect, meter }
import ./pose { Pose }
import ./ship { Part, Ship, bumpers, outline }

// This is in the ship's steps, so it grows and shrinks with the bay.
pub const margin = 2_500

// `center` is in meters.
pub type Bay {
  pub readonly arrival: Pose,
  pub readonly route: List<Gate>,
  pub readonly pose: Pose,
  pub readonly center: Point,
}
  claim pose_after(@arrival, @route) == some(@pose)

// This is the only way to make a bay. It's none if a gate on the route would be shut.
pub fn Bay.along(arrival: Pose, route: [Gate], center: Point) -> Bay? {
  claim (result is none) == (pose_after(arrival, route) is none)
  claim if result is some(bay) {
    bay.arrival == arrival and bay.route == route and bay.center == center
  }

  Bay { arrival, route, pose: try pose_after(arrival, route), center }
}

// A ship that's parked dead center.
pub fn Bay.model(self) -> Ship { Ship.resting(@pose, @center) }

// The piece of the bay that's painted for one part of the ship.
pub fn Bay.slot(self, part: Part) -> Rect { @model().cover(outline(part).widened(margin)) }

pub fn Bay.bounds(self) -> Rect { @model().cover(bumpers.widened(margin)) }

// Where a ship stops in a bay. A wall can be clear of the paint and still reach the bumpers' empty
// corner, above the hull, and then the ship keeps toward the opposite corner.
pub fn berth(garage: Garage, pose: Pose, center: Point) -> Ship {
  centered = Ship.resting(pose, center)
  aside = margin * 3 / 4
  if garage.is_open(centered.bounds()) {
    centered
  } else {
    centered.moved(Point { x: -aside, y: aside })
  }
}

// The room between the ship and each edge of the bay. It's negative where the ship sticks out.
pub data Clearance { left: Int, top: Int, right: Int, bottom: Int }

pub fn Clearance.least(self) -> Int { min(min(@left, @right), min(@top, @bottom)) }

pub fn Bay.clearance(self, ship: Ship) -> Clearance {
  // The ship can move just this far each way before it crosses the bay's edge.
  claim ship.bounds().left - result.left == @bounds().left
  claim ship.bounds().top - result.top == @bounds().top
  claim ship.bounds().right + result.right == @bounds().right
  claim ship.bounds().bottom + result.bottom == @bounds().bottom

  outer = @bounds()
  inner = ship.bounds()
  Clearance {
    left: inner.left - outer.left,
    top: inner.top - outer.top,
    right: outer.right - inner.right,
    bottom: outer.bottom - inner.bottom,
  }
}

// What it means to be inside the bay: each part of the ship is in the slot that's painted for it.
pub spec fn has_whole_ship(bay: Bay, ship: Ship) -> Bool {
  has_part(bay, ship, :hull) and has_part(bay, ship, :dome) and has_part(bay, ship, :fin)
}

spec fn has_part(bay: Bay, ship: Ship, part: Part) -> Bool {
  box = outline(part)
  slot = box.widened(margin)
  x = bay.center.x * meter
  y = bay.center.y * meter
  a = corner(bay.pose, x, y, slot.top_left())
  b = corner(bay.pose, x, y, slot.bottom_right())
  step = ship.pose.bulk.step
  is_between(a, b, corner(ship.pose, ship.at.x * step, ship.at.y * step, box.top_left()))
    and is_between(a, b, corner(ship.pose, ship.at.x * step, ship.at.y * step, box.bottom_right()))
}

spec fn corner(pose: Pose, x: Int, y: Int, point: Point) -> (Int, Int) {
  (x + pose.orient(point).x * pose.bulk.step, y + pose.orient(point).y * pose.bulk.step)
}

spec fn is_between(a: (Int, Int), b: (Int, Int), point: (Int, Int)) -> Bool {
  min(a.0, b.0) <= point.0 <= max(a.0, b.0) and min(a.1, b.1) <= point.1 <= max(a.1, b.1)
}

pub fn Bay.holds(self, ship: Ship) -> Bool {
  // So a ship of any other size, heading or handedness always has a part outside its slot.
  claim result == has_whole_ship(self, ship)

  ship.pose == @pose and @clearance(ship).least() >= 0
}

// The slots that are painted, and the clearances on the ticket, agree with what counts as inside.
pub proof fn what_is_shown_agrees_with_the_rule(bay: Bay, ship: Ship) {
  claim has_whole_ship(bay, ship)
    == (bay.slot(:hull).contains(ship.cover(outline(:hull)))
      and bay.slot(:dome).contains(ship.cover(outline(:dome)))
      and bay.slot(:fin).contains(ship.cover(outline(:fin))))

  // The edges that clearance is measured to are the paint's outermost ones.
  spec hull = bay.slot(:hull)
  spec fin = bay.slot(:fin)
  claim bay.bounds().contains(bay.slot(:dome))
  claim bay.bounds() == Rect {
    left: min(hull.left, fin.left),
    top: min(hull.top, fin.top),
    right: max(hull.right, fin.right),
    bottom: max(hull.bottom, fin.bottom),
  }
}
