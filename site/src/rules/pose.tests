fn after_all(changes: [Change]) -> Pose? {
  var pose = Pose {}
  for change in changes { pose = try pose.after(change) }
  pose
}

test "a right turn points the roof to the right, and four come full circle" {
  expect after_all([:turn_right]) == Pose { roof: :right }
  expect after_all([:turn_right, :turn_right, :turn_right, :turn_right]) == Pose {}
}

test "a flip leaves the ship mirrored and upside down" {
  expect after_all([:flip]) == Pose { roof: :down, is_mirrored: true }
  expect after_all([:flip, :mirror]) == Pose { roof: :down }
}

test "the order of a mirror and a turn matters" {
  expect after_all([:mirror, :turn_right]) == Pose { roof: :right, is_mirrored: true }
  expect after_all([:turn_right, :mirror]) == Pose { roof: :left, is_mirrored: true }
}

test "there are three sizes" {
  expect after_all([:grow]) == Pose { bulk: :large }
  expect after_all([:shrink]) == Pose { bulk: :small }
  expect after_all([:grow, :grow]) is none
  expect after_all([:shrink, :shrink]) is none
}
