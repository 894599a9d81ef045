import ../helpers/layouts { at, pair, two_rooms, wall_at }
import ./layout { Obstacle }
import ./plane { Direction }
import ./pose { Bulk }

// One mirror, whose first mouth is in the middle of the floor and 4 m wide.
fn with_mouth(facing: Direction, obstacles: List<Obstacle>) -> Layout {
  twin = match facing {
    :left => at(78, 25)
    :right => at(2, 25)
    :up => at(40, 2)
    :down => at(40, 48)
  }

  Layout { ..two_rooms(), obstacles, pairs: [pair(:a, :mirror, at(40, 25), facing, 4, twin)] }
}

table backing(facing: Direction) -> Obstacle {
  :left  => wall_at(40, 23, 41, 27)
  :right => wall_at(39, 23, 40, 27)
  :up    => wall_at(38, 25, 42, 26)
  :down  => wall_at(38, 24, 42, 25)
}

fn squares(left: Int, top: Int, right: Int, bottom: Int) -> List<Obstacle> {
  var found = List<Obstacle>()
  for x in left..right {
    for y in top..bottom { found.push(wall_at(x, y, x + 1, y + 1)) }
  }

  found
}

test "Two Rooms has no faults" { expect in_structure(two_rooms()).is_empty() }

test "a mouth needs concrete behind each of its meters, from one wall or several" {
  facing = each(Direction.all)
  whole = backing(facing)
  pieces = squares(whole.left, whole.top, whole.right, whole.bottom)
  expect in_structure(with_mouth(facing, [whole])).is_empty()
  expect in_structure(with_mouth(facing, pieces)).is_empty()

  var gapped = with_mouth(facing, pieces)
  _ = gapped.obstacles.remove(each(0..4))
  expect in_structure(gapped) == [:unbacked(gapped.ways()[0])]
}

test "cars don't count as concrete" {
  row = Obstacle { material: :parked_cars, left: 35, top: 25, right: 45, bottom: 27 }
  layout = with_mouth(:up, [row])
  expect in_structure(layout) == [:unbacked(layout.ways()[0])]
  expect in_structure(with_mouth(:up, [Obstacle { ..row, material: :concrete }])).is_empty()
}

test "a mouth is obstructed by just what's within 3 m of its front, and between its posts" {
  (facing, left, top, right, bottom) = each(
    (Direction.left, 37, 23, 40, 27),
    (Direction.right, 40, 23, 43, 27),
    (Direction.up, 38, 22, 42, 25),
    (Direction.down, 38, 25, 42, 28),
  )
  for square in squares(35, 20, 45, 30) {
    layout = with_mouth(facing, [backing(facing), square])
    is_in_the_way = left <= square.left < right and top <= square.top < bottom
    expect in_structure(layout) == if is_in_the_way { [:obstructed(layout.ways()[0])] } else { [] }
  }
}

test "cars and the outer walls obstruct a mouth too" {
  var layout = two_rooms()
  layout.obstacles.push(Obstacle {
    material: :parked_cars,
    left: 31,
    top: 15,
    right: 36,
    bottom: 17,
  })

  layout.pairs[0].twin = at(78, 5)
  expect in_structure(layout) == [:obstructed(layout.ways()[0]), :obstructed(layout.ways()[1])]
}

test "a mouth can crowd another gate's, or its own twin" {
  var layout = two_rooms()
  layout.pairs[1].first = at(38, 14)
  expect in_structure(layout) == [:crowded(layout.ways()[0], layout.ways()[2])]
  layout = two_rooms()
  layout.pairs[0].twin = at(38, 12)
  expect in_structure(layout) == [:crowded(layout.ways()[0], layout.ways()[1])]
}

test "the ship that arrives has to be wholly in the open" {
  (arrival, nearest) = each((Bulk.small, 36), (Bulk.medium, 34), (Bulk.large, 31))
  y = each(12, 25)
  expect in_structure(Layout { ..two_rooms(), arrival, entrance: at(nearest, y) }).is_empty()
  expect in_structure(Layout { ..two_rooms(), arrival, entrance: at(nearest + 1, y) })
    == [:cramped_entrance]
}
