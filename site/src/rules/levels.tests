import ../helpers/rides { Ride, expect_valet_parks }
import ./chart
import ./flight
import ./plane { meter }
import ./ship { Ship }
import ./thrusters { Controls }

test "each garage of the day shift is sound" { expect_sound(day_shift[each(0..day_shift.size)]) }

test "the first two hundred nights are sound" { expect_sound(night_shift.level(each(1..=200))) }

type LateNight = Int where 200 < it <= 1_000_000

test "later nights are sound" (night: LateNight) { expect_sound(night_shift.level(night)) }

fn expect_sound(level: Level) {
  // The ship arrives the wrong size, with its fin on the wrong side.
  bay = level.bay
  expect bay.pose.bulk != bay.arrival.bulk and bay.pose.is_mirrored != bay.arrival.is_mirrored

  // The bay's route can really be flown, without a scrape.
  expect_valet_parks(level, seconds: 120)

  expect level.garage.is_open(bay.bounds())
  for gate in level.garage.gates { expect_set_in_a_wall(level.garage, gate.entry) }
}

fn expect_set_in_a_wall(garage: Garage, opening: Mouth) {
  across = if opening.facing.is_sideways() { Direction.down } else { Direction.right }
  for offset in -opening.width / 2..opening.width / 2 {
    a = opening.at.plus(across.by(offset))
    b = a.plus(across.by(1))
    behind = plane.Rect.between(a.times(meter), b.minus(opening.facing.by(1)).times(meter))
    before = plane.Rect.between(a.times(meter), b.plus(opening.facing.by(3)).times(meter))
    expect not garage.is_open(behind) and garage.is_open(before)
  }
}

type LevelNumber = Int where 0 <= it < 8
type GateNumber = Int where 0 <= it < 10

test "however it's flown, a ship never jumps a wall" (
  number: LevelNumber,
  gate_number: GateNumber,
  moves: List<Controls>,
) {
  level = day_shift[number]
  gate = level.garage.gates[gate_number % level.garage.gates.size]
  start = chart.Spot.in_front_of(gate.entry, Pose { bulk: :small })
  var trip = flight.Flight(level.garage, Ship.resting(start.pose, start.at))
  for controls in moves {
    for _ in 0..90 {
      before = copy trip.ship
      taken = trip.gates_taken.size
      trip.tick(controls)
      moved = trip.ship.center().minus(before.center())
      expect trip.gates_taken.size > taken or moved.x.abs() + moved.y.abs() < meter / 2
    }
  }
}

test "all along the valet's way, the hint is the gate that it takes next" {
  level = day_shift[each(0..day_shift.size)]
  var ride = Ride(level)
  for index, gate in level.bay.route {
    expect level.hint(ride.visit.flight) == :take_gate(gate)
    ride.fly_through(index + 1)
  }

  expect level.hint(ride.visit.flight) == :go_to_bay
}
