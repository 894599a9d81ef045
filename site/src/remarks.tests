import random
import ./helpers/layouts { bays_of, level_of }
import ./helpers/random_layouts { random_layout }
import ./helpers/rides { Ride, after_gates }
import ./rules/atlas { Atlas }
import ./rules/flight { Flight }
import ./rules/level { Level }
import ./rules/levels { day_shift, numbered }
import ./rules/night_shift
import ./rules/plane { Direction, Point }
import ./rules/pose { Bulk }
import ./rules/ship { Ship }
import ./rules/thrusters { Controls }

const greeting = "Good evening."

fn said_of(visit: Visit, attendant: Attendant = Attendant()) -> Text {
  home_stretch = HomeStretch(visit.flight.garage, visit.bay)
  attendant.remark(Scene { visit, home_stretch, memo: greeting })
}

// The second garage's bay is small, mirrored and upright.
fn over_the_bay(pose: Pose) -> Text {
  level = day_shift[1]
  flight = Flight(level.garage, Ship.resting(pose, level.bay.center))
  said_of(Visit(flight, level.bay))
}

test "the attendant names what's wrong with a ship that's over the bay" {
  expect over_the_bay(Pose { is_mirrored: true }).starts_with("You're too big")
  expect over_the_bay(Pose { bulk: :small }).contains("wrong side")
  expect over_the_bay(Pose { bulk: :small, is_mirrored: true, roof: :left }).contains("way up")
  expect over_the_bay(Pose { bulk: :small, is_mirrored: true }).starts_with("You're in.")
  expect objection(Pose {}, Pose { bulk: :large }).starts_with("Too small")
}

test "a ship that's sinking into a gate in the floor isn't over the bay in the room below" {
  // Gates A and C bring a ship to this mouth in this pose.
  level = night_shift.level(143)
  ship = Ship.resting(Pose { bulk: :large, roof: :right }, Point { x: 20, y: 23 })
  expect level.garage.doorway(ship) is not none and level.bay.center == Point { x: 20, y: 36 }
  expect said_of(Visit(Flight(level.garage, ship), level.bay)) == greeting
}

test "the third garage's mirror comes after a turn, so it's up and down that are swapped" {
  visit = after_gates(day_shift[2], 2)
  expect said_of(visit) == "Mirrored, controls and all. Your ↑ and ↓ have swapped."
}

test "whenever the attendant says that two keys have swapped, they have" {
  before = Pose { bulk: each(Bulk.all), roof: each(Direction.all), is_mirrored: each(false, true) }
  change = each(Change.all)
  after = before.after(change) else return
  said = on_change(change, after)
  if said.contains("left is now your right") {
    expect after.redirect(:left) == before.redirect(:right)
  }

  if said.contains("↑ and ↓") { expect after.redirect(:up) == before.redirect(:down) }
}

fn news(visit: Visit) -> (Int, Bool, Bool, Bool) {
  ship = visit.flight.ship
  (visit.flight.gates_taken.size, visit.is_over_bay(), visit.bay.holds(ship), visit.is_parked())
}

// The attendant is told of a tow that wasn't made, so that the valet can fly on.
test "a remark on a tow lasts until a gate, or until the ship reaches its bay, is in it or parks" {
  var ride = Ride(day_shift[each(0..day_shift.size)]), attendant = Attendant()
  while not ride.visit.is_parked() {
    if attendant.tow is none { attendant.notice(:tow(:no_gate), ride.visit) }
    before = news(ride.visit)
    ride.tick()
    attendant.notice(:tick, ride.visit)
    expect (attendant.tow is none) == (news(ride.visit) != before)
  }
}

test "a remark on a tow gives way to a hint or a restart" {
  visit = after_gates(day_shift[0], 1)
  var attendant = Attendant()
  attendant.notice(:tow(:no_gate), visit)
  expect said_of(visit, attendant: attendant).starts_with("No tow.")
  attendant.notice(each(Event.hint, Event.restart), visit)
  expect said_of(visit, attendant: attendant).starts_with("Mirrored")
}

// Goes the valet's way. Wherever a gate leaves the ship in the bay's shape, a copy of the visit
// wanders off, by the thrusters and by tows.
fn expect_true_directions(level: Level, seed: Int) {
  map = Atlas(level.garage, [level.entrance, level.bay.center])
  var ride = Ride(level), rng = random.new(seed)
  for count in 1..=level.bay.route.size {
    ride.fly_through(count)
    if ride.visit.flight.ship.pose != level.bay.pose { continue }
    var stray = copy ride.visit
    for _ in 0..6 {
      expect_true_remark(level, map, stray)
      controls = Controls { x: rng.below(3) - 1, y: rng.below(3) - 1 }
      for _ in 0..rng.below(200) { stray.tick(controls) }
      if stray.flight.ship.pose != level.bay.pose { _ = stray.tow() }
    }
  }
}

fn expect_true_remark(level: Level, map: Atlas, visit: Visit) {
  ship = visit.flight.ship
  said = said_of(visit)
  if ship.pose != level.bay.pose or visit.is_over_bay() {
    expect not said.contains("very shape")
    return
  }

  expect said == match level.hint(visit.flight) {
    :go_to_bay => "That's the very shape on my form. Now find the bay."
    :take_gate(_) =>
      "That's the very shape on my form, but you'll need more gates to get to the bay."
  }

  // Whatever the hint is, nobody is sent to a bay that the model can't fly to.
  if said.contains("find the bay") {
    expect map.regions_round(level.bay.center, ship.pose).has(map.region_of(ship))
  }
}

test "by day and on the first two hundred nights, a ship of the right shape is told the truth" {
  set_time_limit(120s)
  number = each(0..208)
  expect_true_directions(numbered(number), number)
}

test "in crowded layouts, a ship of the right shape is told the truth" (seed: u32) {
  set_time_limit(120s)
  layout = random_layout(seed)
  expect_true_directions(level_of(layout, (bays_of(layout).last() else return).pose), seed)
}
