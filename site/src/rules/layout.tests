import ../helpers/layouts { two_rooms }
import ./levels { numbered }

test "a twin's facing and width follow from its first mouth" {
  twins = two_rooms().gates().map(gate => (gate.exit.facing, gate.exit.width))
  expect twins == [(:left, 8), (:right, 16)]
}

test "a width is allowed just when both mouths would be even, from 4 to 16 m" {
  (change, width) = (each(Change.all), each(0..=34))
  twice_the_twin = match change {
    :grow => 4 * width
    :shrink => width
    else => 2 * width
  }

  expect is_allowed(change, width)
    == (width % 2 == 0
      and 4 <= width <= 16
      and twice_the_twin % 4 == 0
      and 8 <= twice_the_twin <= 32)
}

test "a copy has everything that its original has" {
  level = numbered(each(0..28))
  layout = copy_of(level).layout
  expect Garage(layout.blocks(), layout.gates()) == level.garage
  expect layout.ship() == level.begin().flight.ship
  expect layout.bay == level.bay.center and layout.shape == some(level.bay.pose)
}
