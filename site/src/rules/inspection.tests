import random
import ../helpers/layouts {
  at, bays_of, level_of, pair, two_rooms, wall_at, with_divided_mouth, with_gap, with_offset_exit,
  with_overhang,
}
import ../helpers/random_layouts { random_layout }
import ../helpers/rides { Ride, after_gates, expect_valet_parks }
import ./gate { Gate }
import ./layout { copy_of }
import ./levels { numbered }
import ./pose { Bulk, Pose }
import ./thrusters { Controls }

fn names(route: [Gate]) -> List<Text> {
  route.map(gate => if gate.is_back { "{gate.letter.name} back" } else { gate.letter.name })
}

test "the valet takes A, B backward and A to a small bay in Two Rooms" {
  level = level_of(two_rooms(), Pose { bulk: :small })
  expect names(level.bay.route) == ["a", "b back", "a"]
  expect_valet_parks(level)
}

test "a chosen shape's par follows the gap" {
  (lower_wall, par) = each((27, 2), (26, 6))
  level = level_of(with_gap(lower_wall), Pose { bulk: :large, is_mirrored: true })
  expect level.bay.route.size == par
  expect_valet_parks(level)
}

test "a design isn't approved without a shape that's on offer" {
  expect approve(Design { title: "", layout: two_rooms() }) fails Fault.no_shape
  expect level_of(two_rooms(), Pose {}) fails Fault.shape_not_offered
  expect level_of(Layout { ..two_rooms(), bay: at(20, 25) }, Pose {}) fails Fault.shape_not_offered
  expect level_of(
    Layout { ..two_rooms(), bay: at(each(2, 40, 78), each(2, 48)) },
    Pose { bulk: :large },
  ) fails Fault.shape_not_offered
}

test "nothing is offered while the structure has a fault" {
  layout = Layout { ..two_rooms(), entrance: at(36, 25) }
  expect report_on(layout) == Report { faults: [:cramped_entrance, :no_shape], offers: none }
  expect level_of(layout, Pose { bulk: :large }) fails Fault.cramped_entrance
}

test "the test flight fails a level that the valet can't park in par" {
  level = level_of(two_rooms(), Pose { is_mirrored: true })
  a = level.bay.route[0]
  detour = Bay.along(Pose {}, [a, a.reversed(), a], level.bay.center) else panic("none is shut")
  walled_in = Garage(
    level.garage.blocks + [wall_at(50, 2, 51, 48).block(), wall_at(70, 2, 71, 48).block()],
    two_rooms().gates(),
  )
  expect passes_test_flight(level)
  expect not passes_test_flight(Level { ..level, bay: detour })
  expect not passes_test_flight(Level { ..level, garage: walled_in })
}

test "a copy of one of the game's garages passes, with the same par" {
  set_time_limit(120s)
  original = numbered(each(0..208))
  level = approve(copy_of(original)).level
  expect level.bay.pose == original.bay.pose and level.bay.route.size == original.bay.route.size
}

fn expect_every_offer_flown(layout: Layout) {
  for bay in bays_of(layout) {
    level = level_of(layout, bay.pose)
    expect level.bay.route == bay.route
    expect_valet_parks(level)
  }
}

test "the valet parks every shape that's offered, in layouts that were made to be awkward" {
  set_time_limit(120s)
  expect_every_offer_flown(each(with_gap(26), with_gap(27), with_overhang(), with_divided_mouth()))
}

test "the valet brings a large ship out of a gate with 10 cm to spare" {
  expect_every_offer_flown(with_offset_exit(each(28..=35)))
}

test "the valet parks every shape that's offered, in crowded layouts" (seed: u32) {
  set_time_limit(120s)
  expect_every_offer_flown(random_layout(seed))
}

test "wherever the valet has got to, the hint is the gate that it takes next" (seed: u32) {
  set_time_limit(120s)
  layout = random_layout(seed)
  bay = bays_of(layout).last() else return
  level = level_of(layout, bay.pose)
  var ride = Ride(level), rng = random.new(seed)
  while not ride.visit.is_parked() {
    next = bay.route.get(ride.visit.flight.gates_taken.size)
    expect level.hint(ride.visit.flight)
      == if next is some(gate) { :take_gate(gate) } else { :go_to_bay }
    for _ in 0..rng.below(1_000) { ride.tick() }
  }
}

test "there's a hint wherever a ship is flown, even against a wall or inside a gate" (seed: u32) {
  set_time_limit(120s)
  layout = random_layout(seed)
  level = level_of(layout, (bays_of(layout).last() else return).pose)
  var visit = after_gates(level, 1), rng = random.new(seed)
  for _ in 0..8 {
    controls = Controls { x: rng.below(3) - 1, y: rng.below(3) - 1, is_braking: rng.chance(0.5) }
    for _ in 0..rng.below(200) { visit.tick(controls) }
    if level.hint(visit.flight) is :take_gate(gate) { expect gate.admits(visit.flight.ship.pose) }
  }
}

// Corridors wind from the left of the garage to the right, each just wide enough for the ship.
fn winding(arrival: Bulk) -> Layout {
  (wide, high) = match arrival {
    :small => (4, 3)
    :medium => (7, 5)
    :large => (13, 9)
  }

  var layout = Layout { ..two_rooms(), obstacles: [], arrival, entrance: at(9, 9), bay: at(70, 25) }
  layout.pairs = [pair(:a, :mirror, at(2, 25), :right, 10, at(2, 40))]
  for x in 16..60 by wide + 1 {
    is_open_above = layout.obstacles.size % 2 == 0
    layout.obstacles.push(
      if is_open_above { wall_at(x, 2 + high, x + 1, 48) } else { wall_at(x, 2, x + 1, 48 - high) }
    )
  }

  layout
}

test "the valet flies long corridors that the ship only just fits" {
  arrival = each(Bulk.all)
  level = level_of(winding(arrival), Pose { bulk: arrival, is_mirrored: true })
  expect level.bay.route.size == 1
  expect_valet_parks(level)
}
