import ./levels { numbered }
import ./plane { Direction }

pub fn at(x: Int, y: Int) -> Place { Point { x, y } }

pub fn wall_at(left: Int, top: Int, right: Int, bottom: Int) -> Obstacle {
  Obstacle { material: :concrete, left, top, right, bottom }
}

pub fn pair(
  letter: Letter,
  change: Change,
  first: Place,
  facing: Direction,
  width: Int,
  twin: Place,
) -> Pair {
  Pair { letter, change, first, facing, width, twin }
}

// The draft that most of the workshop's tests start from.
pub fn two_rooms(shape: Pose? = none) -> Layout {
  Layout {
    obstacles: [wall_at(38, 2, 42, 48)],
    pairs: [
      pair(:a, :mirror, at(38, 12), :left, 8, at(78, 12)),
      pair(:b, :grow, at(38, 36), :left, 8, at(42, 36)),
    ],
    entrance: at(20, 12),
    arrival: :medium,
    bay: at(60, 25),
    shape,
  }
}

test "a twin's facing and width follow from its first mouth" {
  twins = two_rooms().gates().map(gate => (gate.exit.facing, gate.exit.width))
  expect twins == [(:left, 8), (:right, 16)]
}

test "a width is allowed just when both mouths would be even, from 4 to 16 m" {
  (change, width) = (each(Change.all), each(0..=34))
  twice_the_twin = match change {
    :grow => 4 * width
    :shrink => width
    else => 2 * width
  }

  expect is_allowed(change, width)
    == (width % 2 == 0
      and 4 <= width <= 16
      and twice_the_twin % 4 == 0
      and 8 <= twice_the_twin <= 32)
}

test "a copy has everything that its original has" {
  level = numbered(each(0..28))
  layout = copy_of(level).layout
  expect Garage(layout.blocks(), layout.gates()) == level.garage
  expect layout.ship() == level.begin().flight.ship
  expect layout.bay == level.bay.center and layout.shape == some(level.bay.pose)
}
