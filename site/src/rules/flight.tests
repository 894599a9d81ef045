import ./garage { wall }
import ./gate { Mouth }
import ./pose { Change }

const right = Controls { x: 1 }
const left = Controls { x: -1 }

// Two floors, with a gate from the upper one's east wall to the lower one.
fn two_floors(change: Change, pose: Pose = Pose {}, width: Int = 8) -> Flight {
  exit_at = match change {
    :mirror => Point { x: 78, y: 37 }
    :turn_right => Point { x: 40, y: 26 }
    :turn_left => Point { x: 40, y: 48 }
    else => Point { x: 2, y: 37 }
  }

  gate = Gate(:a, change, Mouth { at: Point { x: 78, y: 13 }, facing: :left, width }, exit_at)
  Flight(Garage([wall(2, 24, 78, 26)], [gate]), Ship.resting(pose, Point { x: 66, y: 13 }))
}

fn hold(edit flight: Flight, controls: Controls, seconds: Int) {
  for _ in 0..seconds * ticks_per_second { flight.tick(controls) }
}

test "a ship that's let go coasts to a stop" {
  var flight = two_floors(:mirror)
  hold(edit flight, left, 1)
  released_at = flight.ship.center().x
  hold(edit flight, Controls {}, 4)
  expect flight.ship.velocity == Point {}
  expect released_at - 8 * meter < flight.ship.center().x < released_at - 4 * meter
}

test "the brake stops it within a meter" {
  var flight = two_floors(:mirror)
  hold(edit flight, left, 2)
  released_at = flight.ship.center().x
  hold(edit flight, Controls { is_braking: true }, 1)
  expect flight.ship.velocity == Point {} and released_at - flight.ship.center().x < meter
}

test "a mirrored ship goes left when it's told to go right" {
  var flight = two_floors(:mirror, pose: Pose { is_mirrored: true })
  hold(edit flight, right, 1)
  expect flight.ship.center().x < 63 * meter and flight.ship.center().y == 13 * meter
}

test "one key takes the ship through any gate, and the opposite key brings it back" {
  change = each(Change.all)
  var flight = two_floors(change, width: if change == :shrink { 16 } else { 8 })
  hold(edit flight, right, 2)
  expect flight.gates_taken.map(gate => gate.change) == [change]
  expect flight.ship.center().y > 26 * meter
  hold(edit flight, left, 4)
  expect flight.gates_taken.map(gate => gate.is_back) == [false, true]
  expect flight.ship.pose == Pose {} and flight.ship.center().y == 13 * meter
}

test "a wall stops the ship, and leaning on it is only one scrape" {
  var flight = two_floors(:mirror)
  hold(edit flight, Controls { y: 1 }, 6)
  expect 24 * meter - 100 < flight.ship.bounds().bottom <= 24 * meter
  expect flight.scrapes == 1
}

test "a large ship doesn't fit a mouth that a medium one does" {
  var flight = two_floors(:mirror, pose: Pose { bulk: :large })
  hold(edit flight, right, 4)
  expect flight.gates_taken.is_empty() and flight.ship.bounds().right <= 78 * meter
}

test "a gate won't shrink a small ship" {
  var flight = two_floors(:shrink, pose: Pose { bulk: :small })
  hold(edit flight, right, 4)
  expect flight.gates_taken.is_empty() and flight.ship.bounds().right <= 78 * meter
}

test "something in front of the exit stops the ship's nose, while its tail is still outside" {
  open = two_floors(:mirror)
  blocked = Garage([wall(2, 24, 78, 26), wall(70, 26, 76, 48)], open.garage.gates[..1])
  var flight = Flight(blocked, open.ship)
  hold(edit flight, right, 6)
  expect flight.gates_taken.is_empty()
  expect 80 * meter - 100 < flight.ship.bounds().right <= 80 * meter
}

test "a gate is listed as the ship's center passes the mouth, and not while it's on the line" {
  open = two_floors(:grow)

  // Drag leaves this speed at 1,200 steps a second, which is ten steps a tick.
  on_the_line = Ship {
    ..Ship.resting(Pose {}, Point { x: 78, y: 13 }),
    velocity: Point { x: 1_240 },
  }

  short = Flight(open.garage, on_the_line.moved(Point { x: -10 })).ticked(Controls {})
  expect short.gates_taken.is_empty() and short.ship.at == on_the_line.at

  through = Flight(open.garage, on_the_line.moved(Point { x: -9 })).ticked(Controls {})
  expect through.gates_taken == [open.garage.gates[0]]
  expect through.ship == Ship {
    pose: Pose { bulk: :large },
    at: Point { x: 5_001, y: 92_500 },
    velocity: Point { x: 1_200 },
  }
}

test "a towed ship sets off as gently as one that has just arrived" {
  var flight = two_floors(:mirror)
  hold(edit flight, right, 2)
  expect flight.tow() == some(flight.garage.gates[0])
  expect flight.ticked(right).ship == Flight(flight.garage, flight.ship).ticked(right).ship
}
