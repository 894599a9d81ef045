import ../helpers/layouts { at, two_rooms, wall_at }
import ./layout { empty }

fn after(start: Layout, edits: [Edit]) -> Layout {
  var edited = start
  for step in edits { edited = step.applied_to(edited) }
  edited
}

fn only(obstacle: Obstacle) -> Layout { Layout { ..empty.layout, obstacles: [obstacle] } }

fn row(left: Int, top: Int, right: Int) -> Obstacle {
  Obstacle { material: :parked_cars, left, top, right, bottom: top + 2 }
}

test "Two Rooms can be typed in from empty" {
  expect two_rooms() == after(empty.layout, [
    :add(next_obstacle(empty.layout, :concrete)),
    :set_edge(0, :left, 38),
    :set_edge(0, :up, 2),
    :set_edge(0, :right, 42),
    :set_edge(0, :down, 48),
    :place(:entrance, at(20, 12)),
    :place(:bay, at(60, 25)),
    :add_gate,
    :place(:mouth(:a), at(38, 12)),
    :place(:twin(:a), at(78, 12)),
    :add_gate,
    :set_change(:b, :grow),
    :place(:mouth(:b), at(38, 36)),
    :place(:twin(:b), at(42, 36)),
  ])
}

test "a wall's edges can be typed in any order" {
  start = only(each(wall_at(2, 2, 3, 3), wall_at(70, 40, 78, 48), wall_at(2, 2, 78, 48)))
  var edges: List<Edit> = [
    :set_edge(0, :left, 33), :set_edge(0, :up, 10), :set_edge(0, :right, 36),
    :set_edge(0, :down, 14),
  ]
  if each(false, true) { edges.reverse() }
  expect after(start, edges) == only(wall_at(33, 10, 36, 14))
}

test "a number that's off the floor is refused, and a nudge stops at its edge" {
  start = only(wall_at(10, 10, 20, 12))
  far = each(79, -1, Int.max_value(), Int.min_value())
  expect after(start, [:place(:bay, Point { x: far, y: 10 })]) fails Refusal.off_the_floor
  expect after(start, [:set_edge(0, each(Direction.all), far)]) fails Refusal.off_the_floor
  expect after(start, [:set_edge(0, :left, 78)]) fails Refusal.off_the_floor
  expect after(start, [:set_edge(0, :down, 49)]) fails Refusal.off_the_floor
  expect after(start, [:place(:obstacle(0), at(69, 10))]) fails Refusal.off_the_floor
  expect after(start, [:nudge(:obstacle(0), Point { x: 99, y: -99 })])
    == only(wall_at(68, 2, 78, 4))
}

test "a corner goes where it's dragged, and a row of cars goes by whole cars" {
  (top_left, bottom_right) =
    (Corner { is_right: false, is_bottom: false }, Corner { is_right: true, is_bottom: true })
  wall = wall_at(10, 10, 20, 12)
  expect stretched(wall, top_left, Point { x: -3, y: -1 }) == wall_at(7, 9, 20, 12)
  expect stretched(wall, bottom_right, Point { x: -30, y: 99 }) == wall_at(10, 10, 11, 48)
  expect stretched(row(10, 10, 20), bottom_right, Point { x: 8, y: 5 }) == row(10, 10, 30)
  expect stretched(row(10, 10, 20), bottom_right, Point { x: 99 }) == row(10, 10, 75)
  expect stretched(row(10, 10, 20), top_left, Point { x: -99 }) == row(5, 10, 20)
  expect stretched(row(10, 10, 20), top_left, Point { x: 99 }) == row(15, 10, 20)
}

test "five new gates pass inspection as they are, and a sixth is refused" {
  full = after(empty.layout, List.filled(5, Edit.add_gate))
  expect fault.in_structure(full).is_empty()
  expect after(full, [:add_gate]) fails Refusal.too_many_gates
}

test "a gate keeps its letter when another is removed, and a new one fills the gap" {
  removed = after(two_rooms(), [:remove(:twin(:a))])
  expect removed.pairs == [two_rooms().pairs[1]]
  expect after(removed, [:add_gate]).pairs.map(pair => pair.letter) == [:a, :b]
}

test "a 41st obstacle is refused" {
  full = after(empty.layout, List.filled(40, Edit.add(wall_at(2, 2, 3, 3))))
  expect after(full, [:add(row(10, 10, 20))]) fails Refusal.too_many_obstacles
}

test "the entrance and the bay can't be removed" {
  expect after(two_rooms(), [:remove(each(Piece.entrance, Piece.bay))]) fails Refusal.permanent
}

test "a gate's width goes to the nearest that suits its new change" {
  (width, change, expected) =
    each((14, Change.grow, 8), (4, Change.shrink, 8), (14, Change.flip, 14))
  expect after(two_rooms(), [:set_width(:a, width), :set_change(:a, change)]).pairs[0].width
    == expected
  expect after(two_rooms(), [:set_width(:b, 10)]) fails Refusal.bad_width
}

test "any drag of any corner leaves a wall or a row that's on the floor" (
  corner: Corner,
  x: i8,
  y: i8,
) {
  for start in [wall_at(2, 2, 78, 48), wall_at(40, 20, 41, 21), row(3, 46, 78), row(30, 2, 35)] {
    moved = after(only(start), [
      :stretch(0, corner, Point { x, y }),
      :nudge(:obstacle(0), Point { x: y, y: x }),
    ])
    expect moved.obstacles[0].material == start.material
  }

  expect (wall_between(Point { x, y }, at(40, 25)) is none) == (x == 40 and y == 25)
}
