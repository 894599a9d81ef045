// A parking request: a garage, where the ship comes in, and its bay.
import ./bay { Bay }
import ./chart { Plan, Spot }
import ./flight { Flight }
import ./garage { Garage }
import ./gate { Gate }
import ./plane { Point }
import ./ship { Ship }
import ./survey
import ./valet { Valet }
import ./visit { Visit }
import ./pose { Pose }

// `entrance` is in meters. `memo` is what the attendant says first. The chart finds the way through
// one of the game's own garages, and the survey through one that's home-made.
pub data Level {
  title: Text,
  memo: Text,
  garage: Garage,
  entrance: Point,
  bay: Bay,
  is_home_made: Bool = false,
} where bay.route.all(gate => garage.gates.has(gate))

pub fn Level.start(self) -> Spot { Spot { pose: @bay.arrival, at: @entrance } }

pub fn Level.begin(self) -> Visit {
  Visit(Flight(@garage, Ship.resting(@bay.arrival, @entrance)), @bay)
}

pub fn Level.plan_from(self, start: Spot) -> Plan? {
  chart.plan_to(@garage, start, Spot { pose: @bay.pose, at: @bay.center })
}

// The valet always starts from the entrance.
pub fn Level.valet(self) -> Valet? {
  if not @is_home_made { return Valet(@garage, try @plan_from(@start())) }
  Valet.careful(try survey.legs_to(@garage, Ship.resting(@bay.arrival, @entrance), @bay))
}

pub type Hint = take_gate(Gate) | go_to_bay

// The next move on a shortest way to the bay, from wherever the flight has got to.
pub fn Level.hint(self, flight: Flight) -> Hint {
  if not @is_home_made {
    return @hint_after(flight.gates_taken.last(), flight.ship.pose)
  }

  // A wall can stand so near a mouth that it matters which side of it the ship came out on.
  first_move(survey.route_to(@garage, flight.ship, @bay) else panic("every move can be undone"))
}

// In the game's own garages nothing else about a flight matters, so a test can try every case.
fn Level.hint_after(self, last_gate: Gate?, pose: Pose) -> Hint {
  latest = last_gate else return first_move(@bay.route)

  // Between gates, a ship can always fly back to where it came out.
  plan = @plan_from(Spot.in_front_of(latest.exit, pose)) else return :take_gate(latest.reversed())
  first_move(plan.route())
}

fn first_move(route: [Gate]) -> Hint {
  if route.first() is some(gate) { :take_gate(gate) } else { :go_to_bay }
}
