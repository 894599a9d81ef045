import ./rules/flight { Flight }
import ./rules/levels { day_shift }
import ./rules/night_shift
import ./rules/plane { Direction, Point }
import ./rules/pose { Bulk }
import ./rules/ship { Ship }
import ./rules/valet { Valet }

// The second garage's bay is small, mirrored and upright.
fn over_the_bay(pose: Pose) -> Text {
  level = day_shift[1]
  flight = Flight(level.garage, Ship.resting(pose, level.bay.center))
  on(Visit(flight, level.bay)) else ""
}

test "the attendant names what's wrong with a ship that's over the bay" {
  expect over_the_bay(Pose { is_mirrored: true }).starts_with("You're too big")
  expect over_the_bay(Pose { bulk: :small }).contains("wrong side")
  expect over_the_bay(Pose { bulk: :small, is_mirrored: true, roof: :left }).contains("way up")
  expect over_the_bay(Pose { bulk: :small, is_mirrored: true }).starts_with("You're in.")
  expect objection(Pose {}, Pose { bulk: :large }).starts_with("Too small")
}

test "a ship that's sinking into a gate in the floor isn't over the bay in the room below" {
  // Gates A and C bring a ship to this mouth in this pose.
  level = night_shift.level(143)
  ship = Ship.resting(Pose { bulk: :large, roof: :right }, Point { x: 20, y: 23 })
  expect level.garage.doorway(ship) is not none and level.bay.center == Point { x: 20, y: 36 }
  expect on(Visit(Flight(level.garage, ship), level.bay)) == none
}

test "the third garage's mirror comes after a turn, so it's up and down that are swapped" {
  level = day_shift[2]
  plan = level.plan_from(level.start()) else panic("there's no way to the bay")
  var driver = Valet(level.garage, plan), visit = level.begin()
  while visit.flight.gates_taken.size < 2 { visit.tick(driver.steer(visit.flight)) }
  expect on(visit) == "Mirrored, controls and all. Your ↑ and ↓ have swapped."
}

test "whenever the attendant says that two keys have swapped, they have" {
  before = Pose { bulk: each(Bulk.all), roof: each(Direction.all), is_mirrored: each(false, true) }
  change = each(Change.all)
  after = before.after(change) else return
  said = on_change(change, after)
  if said.contains("left is now your right") {
    expect after.redirect(:left) == before.redirect(:right)
  }

  if said.contains("↑ and ↓") { expect after.redirect(:up) == before.redirect(:down) }
}
