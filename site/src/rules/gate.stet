// A gate is a pair of mouths set in walls. What goes into one comes out of the other, changed.
import ./plane { Direction, Point, Rect, meter, opposite }
import ./pose { Change, Pose, inverse }
import ./ship { Ship }

// `at` is the middle of the opening, and `facing` points out of the wall. Lengths are in meters.
pub data Mouth { at: Point, facing: Direction, width: Int }

pub fn Mouth.center(self) -> Point { @at.times(meter) }

// How far a point is in front of the mouth. It's negative for one that has gone in.
pub fn Mouth.distance_to(self, point: Point) -> Int { @facing.reach(point.minus(@center())) }

// Whether the box is partway in, and fits between the posts.
pub fn Mouth.is_around(self, box: Rect) -> Bool {
  center = @center()
  half = @width * (meter / 2)
  if @facing.is_sideways() {
    box.left < center.x < box.right and center.y - half <= box.top and box.bottom <= center.y + half
  } else {
    box.top < center.y < box.bottom and center.x - half <= box.left and box.right <= center.x + half
  }
}

// What's still showing of a box that's partway in.
pub fn Mouth.front_of(self, box: Rect) -> Rect {
  center = @center()
  match @facing {
    :up => Rect { ..box, bottom: center.y }
    :right => Rect { ..box, left: center.x }
    :down => Rect { ..box, top: center.y }
    :left => Rect { ..box, right: center.x }
  }
}

// Where the center of a ship in this pose is while it's partway in, edges included. It's none if
// the ship doesn't fit between the posts.
pub fn Mouth.porch(self, pose: Pose) -> Rect? {
  half = Ship.resting(pose, Point {}).bounds().bottom_right()
  (nose, side) = if @facing.is_sideways() { (half.x, half.y) } else { (half.y, half.x) }
  slack = @width * (meter / 2) - side
  if slack < 0 { return none }
  across = @facing.along().by(slack)
  Rect.between(
    @center().minus(across),
    @center().plus(across).plus(@facing.by(nose - pose.bulk.step)),
  )
}

// A rectangle that's as wide as the mouth, and reaches this many meters in front of it.
pub fn Mouth.strip(self, depth: Int) -> Rect {
  half = @facing.along().by(@width * (meter / 2))
  Rect.between(@center().minus(half), @center().plus(half).plus(@facing.by(depth * meter)))
}

pub type Letter = a | b | c | d | e

// A gate, as it's taken in one direction.
pub type Gate {
  pub readonly letter: Letter,
  pub readonly change: Change,
  pub readonly entry: Mouth,
  pub readonly exit: Mouth,
  pub readonly is_back: Bool,
}
  // Whatever flies straight in flies straight out, through an opening that has changed as it did.
  claim @exit.facing == @change.redirect(opposite(@entry.facing))
  claim match @change {
    :grow => @exit.width == 2 * @entry.width
    :shrink => 2 * @exit.width == @entry.width
    else => @exit.width == @entry.width
  }

// The change settles which way the exit faces and how wide it is, so only its place is given.
pub fn Gate.new(letter: Letter, change: Change, entry: Mouth, exit_at: Point) -> Gate {
  require entry.width % 2 == 0

  width = match change {
    :grow => entry.width * 2
    :shrink => entry.width / 2
    else => entry.width
  }

  exit = Mouth { at: exit_at, facing: change.redirect(opposite(entry.facing)), width }
  Gate { letter, change, entry, exit, is_back: false }
}

pub fn Gate.reversed(self) -> Gate {
  claim result.entry == @exit and result.exit == @entry
  claim result.letter == @letter
    and result.change == inverse(@change)
    and result.is_back != @is_back

  Gate {
    letter: @letter,
    change: inverse(@change),
    entry: @exit,
    exit: @entry,
    is_back: not @is_back,
  }
}

// Whether a ship in this pose could get through, if it were lined up.
pub fn Gate.admits(self, pose: Pose) -> Bool {
  pose.after(@change) is not none and @entry.is_around(Ship.resting(pose, @entry.at).bounds())
}

// The ship as it is on the far side, or none if the gate won't resize it any further. The velocity
// is along the ship's own axes, so it changes with the ship.
pub fn Gate.carry(self, ship: Ship) -> Ship? {
  claim (result is none) == (ship.pose.after(@change) is none)
  claim if result is some(carried) { ship.pose.after(@change) == some(carried.pose) }

  pose = try ship.pose.after(@change)
  offset = ship.at.minus(@entry.at.times(ship.pose.bulk.steps_per_meter))
  at = @exit.at.times(pose.bulk.steps_per_meter).plus(@change.orient(offset))
  Ship { pose, at, velocity: ship.velocity }
}

// The ship comes back with the very same pose, place and velocity.
pub proof fn going_back_undoes_a_gate(gate: Gate, ship: Ship) {
  claim if gate.carry(ship) is some(carried) { gate.reversed().carry(carried) == some(ship) }
}

// Measured from the two mouths, each point of the ship undergoes the gate's change.
pub proof fn a_gate_changes_the_whole_ship(gate: Gate, ship: Ship, point: Point) {
  claim if gate.carry(ship) is some(carried) {
    before = gate.change.orient(ship.locate(point).minus(gate.entry.center()))
    after = carried.locate(point).minus(gate.exit.center())
    match gate.change {
      :grow => after == before.times(2)
      :shrink => after.times(2) == before
      else => after == before
    }
  }
}
