// The changes that gates make, and the pose that they leave a ship in.
import ./plane { Direction, Point, meter }

pub type Change = mirror | flip | turn_right | turn_left | grow | shrink

pub table inverse(change: Change) -> Change {
  :mirror     => :mirror
  :flip       => :flip
  :turn_right => :turn_left
  :turn_left  => :turn_right
  :grow       => :shrink
  :shrink     => :grow
}

// Where a change sends an offset, leaving its length aside. A mirror swaps left with right, and a
// flip swaps top with bottom. Both are as seen on the screen, however the ship is lying.
pub fn Change.orient(self, offset: Point) -> Point {
  match self {
    :mirror => Point { x: -offset.x, y: offset.y }
    :flip => Point { x: offset.x, y: -offset.y }
    :turn_right => Point { x: -offset.y, y: offset.x }
    :turn_left => Point { x: offset.y, y: -offset.x }
    :grow | :shrink => offset
  }
}

pub fn Change.redirect(self, direction: Direction) -> Direction {
  claim result.by(1) == @orient(direction.by(1))

  direction_of(@orient(direction.by(1)))
}

fn direction_of(step: Point) -> Direction {
  if step.x > 0 { return :right }
  if step.x < 0 { return :left }
  if step.y > 0 { :down } else { :up }
}

// A ship measures everything in steps of its own, which grow and shrink with it. That's why no gate
// ever has to divide. `step` is the length of one.
pub table Bulk | step: Int | steps_per_meter: Int {
  small        | 1         | 10_000
  medium       | 2         | 5_000
  large        | 4         | 2_500
}

claim every bulk: Bulk { bulk.step * bulk.steps_per_meter == meter }

// It's none where the ship is already as large or as small as a gate will make it.
table resize(bulk: Bulk, change: Change) -> Bulk? {
  :small  | :grow   => :medium
  :medium | :grow   => :large
  :large  | :grow   => none
  :large  | :shrink => :medium
  :medium | :shrink => :small
  :small  | :shrink => none
  _       | _       => bulk
}

// `roof` is where the top of the ship points. An unmirrored ship that's upright has its fin on the
// left.
pub data Pose { bulk: Bulk = :medium, roof: Direction = :up, is_mirrored: Bool = false }

// Only a ship's size, and whether it's on its side, decide where it has room. This has a pose for
// each such footprint.
pub const footprints: List<Pose> = [
  Pose { bulk: :small },
  Pose { bulk: :small, roof: :right },
  Pose { bulk: :medium },
  Pose { bulk: :medium, roof: :right },
  Pose { bulk: :large },
  Pose { bulk: :large, roof: :right },
]

// Where an offset on the ship's own drawing points in the garage.
pub fn Pose.orient(self, offset: Point) -> Point {
  x = if @is_mirrored { -offset.x } else { offset.x }
  y = offset.y
  match @roof {
    :up => Point { x, y }
    :right => Point { x: -y, y: x }
    :down => Point { x: -x, y: -y }
    :left => Point { x: y, y: -x }
  }
}

// Where one of the ship's own directions points in the garage.
pub fn Pose.redirect(self, direction: Direction) -> Direction {
  claim result.by(1) == @orient(direction.by(1))

  direction_of(@orient(direction.by(1)))
}

pub fn Pose.after(self, change: Change) -> Pose? {
  claim (result is none)
    == ((change == :grow and @bulk == :large) or (change == :shrink and @bulk == :small))
  claim if result is some(next) {
    match change {
      :grow => next.bulk.step == 2 * @bulk.step
      :shrink => 2 * next.bulk.step == @bulk.step
      else => next.bulk == @bulk
    }
  }

  Pose {
    bulk: try resize(@bulk, change),
    roof: change.redirect(@roof),
    is_mirrored: @is_mirrored != (change is :mirror | :flip),
  }
}

pub proof fn a_change_moves_every_point_alike(pose: Pose, change: Change, point: Point) {
  claim if pose.after(change) is some(next) {
    next.orient(point) == change.orient(pose.orient(point))
  }
}

pub proof fn its_inverse_undoes_a_change(pose: Pose, change: Change) {
  claim if pose.after(change) is some(next) { next.after(inverse(change)) == some(pose) }
}
