import ./pose { Pose }

const east_mouth = Mouth { at: Point { x: 78, y: 10 }, facing: :left, width: 8 }

// This one is a meter past the mouth and two meters above its middle.
const entering = Ship.resting(Pose {}, Point { x: 79, y: 8 })

fn carried_by(change: Change) -> Ship? {
  Gate(:a, change, east_mouth, Point { x: 30, y: 30 }).carry(entering)
}

test "a ship comes out as far as it went in" {
  expect carried_by(:mirror) == Ship.resting(Pose { is_mirrored: true }, Point { x: 29, y: 28 })
  expect carried_by(:turn_right) == Ship.resting(Pose { roof: :right }, Point { x: 32, y: 31 })
  expect carried_by(:grow) == Ship.resting(Pose { bulk: :large }, Point { x: 32, y: 26 })
}

test "the exit is turned and resized to match" {
  at = Point { x: 30, y: 30 }
  expect Gate(:a, :turn_left, east_mouth, at).exit == Mouth { at, facing: :up, width: 8 }
  expect Gate(:a, :shrink, east_mouth, at).exit == Mouth { at, facing: :right, width: 4 }
}

test "a ship is in a mouth only if it fits between the posts" {
  expect east_mouth.is_around(Ship.resting(Pose {}, Point { x: 77, y: 11 }).bounds())
  expect not east_mouth.is_around(Ship.resting(Pose {}, Point { x: 77, y: 12 }).bounds())
  expect not east_mouth.is_around(Ship.resting(Pose {}, Point { x: 74, y: 10 }).bounds())
  expect not east_mouth.is_around(Ship.resting(Pose { bulk: :large }, east_mouth.at).bounds())
}
