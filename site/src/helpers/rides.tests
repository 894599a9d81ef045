// Letting the valet fly. This is kept apart from the inspection's own test flight, in case that's
// at fault.
import ../rules/level { Level }
import ../rules/thrusters { ticks_per_second }
import ../rules/valet { Valet }
import ../rules/visit { Visit }

pub data Ride { visit: Visit, valet: Valet }

pub fn Ride.new(level: Level) -> Ride {
  Ride { visit: level.begin(), valet: level.valet() else panic("there's no way to the bay") }
}

pub fn Ride.tick(edit self) { @visit.tick(@valet.steer(@visit.flight)) }

// Flies on until the visit is so, which has to be within the time that's given.
pub fn Ride.fly_until(edit self, is_done: fn(Visit) -> Bool, seconds: Int = 3_600) {
  for _ in 0..seconds * ticks_per_second {
    if is_done(@visit) { break }
    @tick()
  }

  expect is_done(@visit)
}

// Flies on until the ticket lists this many gates.
pub fn Ride.fly_through(edit self, count: Int) {
  @fly_until(it => it.flight.gates_taken.size == count)
}

// The visit just as the valet has taken this many gates.
pub fn after_gates(level: Level, count: Int) -> Visit {
  var ride = Ride(level)
  ride.fly_through(count)
  ride.visit
}

// The valet has to park it by the bay's own route, and without a scrape.
pub fn expect_valet_parks(level: Level, seconds: Int = 3_600) {
  var ride = Ride(level)
  ride.fly_until(it => it.is_parked(), seconds: seconds)
  expect ride.visit.flight.scrapes == 0 and ride.visit.flight.gates_taken == level.bay.route
}
