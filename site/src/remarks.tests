import ./rules/flight { Flight }
import ./rules/levels { day_shift }
import ./rules/ship { Ship }

// The second garage's bay is small, mirrored and upright.
fn over_the_bay(pose: Pose) -> Text {
  level = day_shift[1]
  flight = Flight(level.garage, Ship.resting(pose, level.bay.center))
  on(Visit(flight, level.bay)) else ""
}

test "the attendant names what's wrong with a ship that's over the bay" {
  expect over_the_bay(Pose { is_mirrored: true }).starts_with("You're too big")
  expect over_the_bay(Pose { bulk: :small }).contains("wrong side")
  expect over_the_bay(Pose { bulk: :small, is_mirrored: true, roof: :left }).contains("way up")
  expect over_the_bay(Pose { bulk: :small, is_mirrored: true }).starts_with("You're in.")
  expect objection(Pose {}, Pose { bulk: :large }).starts_with("Too small")
}
