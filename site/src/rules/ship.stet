// The saucer: its outline, where it is, and how its thrusters move it.
import ./plane { Point, Rect }
import ./pose { Pose }

// The outline is three boxes, measured in the ship's own steps from its center.
// The fin and the dome are far enough apart that a smaller ship never reaches both of their slots
// in a bay.
pub type Part = hull | dome | fin

pub table outline(part: Part) -> Rect {
  :hull => Rect { left: -16_000, top: 2_000, right: 16_000, bottom: 11_000 }
  :dome => Rect { left: 1_000, top: -4_000, right: 13_000, bottom: 2_000 }
  :fin  => Rect { left: -16_000, top: -11_000, right: -10_000, bottom: 2_000 }
}

// The bumpers surround the whole ship, and they are what meets a wall.
pub const bumpers = Rect { left: -16_000, top: -11_000, right: 16_000, bottom: 11_000 }

claim every part: Part { bumpers.contains(outline(part)) }

// `at` is in the ship's steps, from the garage's top left corner. `velocity` is in steps a second,
// along the ship's own axes.
pub data Ship { pose: Pose = Pose {}, at: Point, velocity: Point = Point {} }

pub fn Ship.resting(pose: Pose, meters: Point) -> Ship {
  Ship { pose, at: meters.times(pose.bulk.steps_per_meter) }
}

// Where a point of the ship's own drawing is in the garage.
pub fn Ship.locate(self, point: Point) -> Point {
  @at.plus(@pose.orient(point)).times(@pose.bulk.step)
}

pub fn Ship.center(self) -> Point { @at.times(@pose.bulk.step) }

// Where a box of the ship's own drawing is in the garage.
pub fn Ship.cover(self, box: Rect) -> Rect {
  Rect.between(@locate(box.top_left()), @locate(box.bottom_right()))
}

pub fn Ship.bounds(self) -> Rect { @cover(bumpers) }

// The ship after a move along its own axes.
pub fn Ship.moved(self, steps: Point) -> Ship { Ship { ..self, at: @at.plus(@pose.orient(steps)) } }

pub proof fn the_bumpers_cover_every_part(ship: Ship, part: Part) {
  claim ship.bounds().contains(ship.cover(outline(part)))
}

// The same push takes a ship and its mirror image opposite ways sideways, and the same way up.
pub proof fn a_mirrored_ship_moves_the_other_way(ship: Ship, twin: Ship, steps: Point) {
  require twin
    == Ship { ..ship, pose: Pose { ..ship.pose, is_mirrored: not ship.pose.is_mirrored } }

  spec ours = ship.moved(steps).at.minus(ship.at)
  spec theirs = twin.moved(steps).at.minus(twin.at)
  claim if ship.pose.roof.is_sideways() {
    theirs.x == ours.x and theirs.y == -ours.y
  } else {
    theirs.x == -ours.x and theirs.y == ours.y
  }
}
