// A parking request: a garage, where the ship comes in, and its bay.
import ./bay { Bay }
import ./chart { Plan, Spot }
import ./flight { Flight }
import ./garage { Garage }
import ./gate { Gate }
import ./plane { Point }
import ./ship { Ship }
import ./visit { Visit }
import ./pose { Pose }

// `entrance` is in meters. `memo` is what the attendant says first.
pub data Level { title: Text, memo: Text, garage: Garage, entrance: Point, bay: Bay }
  where bay.route.all(gate => garage.gates.has(gate))

pub fn Level.start(self) -> Spot { Spot { pose: @bay.arrival, at: @entrance } }

pub fn Level.begin(self) -> Visit {
  Visit(Flight(@garage, Ship.resting(@bay.arrival, @entrance)), @bay)
}

pub fn Level.plan_from(self, start: Spot) -> Plan? {
  chart.plan_to(@garage, start, Spot { pose: @bay.pose, at: @bay.center })
}

pub type Hint = take_gate(Gate) | go_to_bay

// The next move on a shortest way to the bay, from wherever the flight has got to.
pub fn Level.hint(self, flight: Flight) -> Hint {
  @hint_after(flight.gates_taken.last(), flight.ship.pose)
}

// Nothing else about a flight matters, so a test can try every case.
fn Level.hint_after(self, last_gate: Gate?, pose: Pose) -> Hint {
  latest = last_gate else return first_move(@bay.route)

  // Between gates, a ship can always fly back to where it came out.
  plan = @plan_from(Spot.in_front_of(latest.exit, pose)) else return :take_gate(latest.reversed())
  first_move(plan.route())
}

fn first_move(route: [Gate]) -> Hint {
  if route.first() is some(gate) { :take_gate(gate) } else { :go_to_bay }
}
