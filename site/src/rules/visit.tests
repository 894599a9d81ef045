import random
import ../helpers/layouts { bays_of, level_of }
import ../helpers/random_layouts { random_layout }
import ../helpers/rides { Ride, after_gates }
import ./bay { Clearance }
import ./flight { pose_after }
import ./garage { Garage }
import ./gate { Gate, Mouth }
import ./level { Level }
import ./levels { numbered }
import ./plane { Point }
import ./pose { Bulk, Pose }
import ./ticket

const center = Point { x: 40, y: 25 }
const fitting = Pose { bulk: :large, is_mirrored: true }

fn large_mirrored_bay() -> Bay {
  mouth = Mouth { at: Point { x: 78, y: 13 }, facing: :left, width: 8 }
  route = [Gate(:a, :mirror, mouth, Point {}), Gate(:b, :grow, mouth, Point {})]
  Bay.along(Pose {}, route, center) else panic("both gates are open")
}

fn parks_within(ticks: Int, ship: Ship, controls: Controls = Controls {}) -> Bool {
  var visit = Visit(Flight(Garage([], []), ship), large_mirrored_bay())
  for _ in 0..ticks { visit.tick(controls) }
  visit.is_parked()
}

test "a ship that fits is parked after a second of keeping still" {
  expect not parks_within(119, Ship.resting(fitting, center))
  expect parks_within(120, Ship.resting(fitting, center))
}

test "the wrong shape never parks, even one with room to spare" {
  pose = each(
    Pose { bulk: :large },
    Pose { bulk: :small, is_mirrored: true },
    Pose { ..fitting, roof: :down },
  )
  expect not parks_within(500, Ship.resting(pose, center))
}

test "a ship may touch the line, but not cross it" {
  ship = Ship.resting(fitting, center)
  expect parks_within(120, ship.moved(Point { x: 2_500, y: -2_500 }))
  expect not parks_within(500, ship.moved(Point { x: 2_501 }))
}

test "drifting through the bay, or thrusting in it, doesn't count" {
  ship = Ship.resting(fitting, center)
  expect not parks_within(500, Ship { ..ship, velocity: Point { x: 20_000 } })
  expect not parks_within(120, ship, controls: Controls { y: 1, is_braking: true })
}

test "a ship that drifts diagonally at 0.48 m/s isn't kept waiting" {
  ship = Ship { ..Ship.resting(fitting, center), velocity: Point { x: 850, y: 850 } }
  expect parks_within(120, ship) and not parks_within(119, ship)
}

test "exactly 0.5 m/s is nearly still, and any more isn't, at each size and on any course" {
  (bulk, tenth) = each((Bulk.small, 1_000), (Bulk.medium, 500), (Bulk.large, 250))
  (x, y) = each((5, 0), (3, 4), (4, -3), (0, -5))
  ship = Ship { pose: Pose { bulk }, at: Point {}, velocity: Point { x, y }.times(tenth) }
  expect is_nearly_still(ship)
  expect not is_nearly_still(Ship { ..ship, velocity: ship.velocity.plus(Point { x: 1 }) })
}

test "clearance is measured on each side" {
  // The bay leaves 1 m all round, and this ship is 1 m right of its center and 2 m below it.
  expect large_mirrored_bay().clearance(Ship.resting(fitting, Point { x: 41, y: 27 }))
    == Clearance { left: 20_000, right: 0, top: 30_000, bottom: -10_000 }
}

test "a tow on the last tick before parking starts the count again, and after that there's none" {
  level = numbered(0)
  var ride = Ride(level)
  ride.fly_until(it => it.settled_ticks == settling_ticks - 1)
  var visit = copy ride.visit, parked = copy ride.visit
  expect visit.tow() == :took_back(level.bay.route[1]) and visit.settled_ticks == 0

  parked.tick(Controls { is_braking: true })
  before = copy parked
  expect parked.tow() == :already_parked and parked == before
}

// Asks for a tow, and compares it with the ticket.
fn expect_tow(level: Level, edit visit: Visit) {
  before = copy visit
  lines = ticket.lines(before.flight.gates_taken)
  outcome = visit.tow()
  latest = lines.find_last_where(line => not line.is_undone) else {
    expect outcome == :no_gate and visit == before
    return
  }

  (gate, flight) = (lines[latest].gate, visit.flight)
  expect outcome == :took_back(gate) and flight.scrapes == before.flight.scrapes
  expect pose_after(flight.arrival, flight.gates_taken[..latest]) == some(flight.ship.pose)
  expect flight.ship.velocity == Point {}
  expect flight.gates_taken == before.flight.gates_taken + [gate.reversed()]
  expect ticket.lines(flight.gates_taken)[latest..].all(line => line.is_undone)
  expect 0 <= gate.entry.distance_to(flight.ship.center()) <= 74_000

  // There's still a way to the bay, and a ship that's left alone stays put.
  if level.hint(flight) is :take_gate(next) { expect next.admits(flight.ship.pose) }
  expect flight.ticked(Controls {}) == flight
}

// Goes some of the valet's way. Then it flies at random, and is towed now and then, until it has
// been towed all the way back.
fn expect_tows_to_follow_the_ticket(level: Level, seed: Int) {
  var rng = random.new(seed)
  count = 1 + rng.below(level.bay.route.size)
  var visit = after_gates(level, count)
  for turn in 0..60 {
    if visit.is_parked() { return }
    if turn >= 30 or rng.chance(0.15) {
      expect_tow(level, edit visit)
    } else {
      controls = Controls { x: rng.below(3) - 1, y: rng.below(3) - 1 }
      for _ in 0..rng.below(300) { visit.tick(controls) }
    }
  }

  expect visit.flight.ship.pose == level.bay.arrival
  expect ticket.lines(visit.flight.gates_taken).all(line => line.is_undone)
}

test "each tow takes back the ticket's latest standing gate, in the game's own garages" (
  number: u8,
  seed: u32,
) {
  set_time_limit(120s)
  expect_tows_to_follow_the_ticket(numbered(Int(number) % 16), seed)
}

test "each tow takes back the ticket's latest standing gate, in crowded layouts" (seed: u32) {
  set_time_limit(120s)
  layout = random_layout(seed)
  expect_tows_to_follow_the_ticket(
    level_of(layout, (bays_of(layout).last() else return).pose),
    seed,
  )
}
