// A parking request: a garage, where the ship comes in, and its bay.
import ./bay { Bay }
import ./chart { Plan, Spot }
import ./flight { Flight }
import ./garage { Garage }
import ./plane { Point }
import ./ship { Ship }
import ./visit { Visit }

// `entrance` is in meters. `memo` is what the attendant says first.
pub data Level { title: Text, memo: Text, garage: Garage, entrance: Point, bay: Bay }
  where bay.route.all(gate => garage.gates.has(gate))

pub fn Level.start(self) -> Spot { Spot { pose: @bay.arrival, at: @entrance } }

pub fn Level.begin(self) -> Visit {
  Visit(Flight(@garage, Ship.resting(@bay.arrival, @entrance)), @bay)
}

pub fn Level.plan_from(self, start: Spot) -> Plan? {
  chart.plan_to(@garage, start, Spot { pose: @bay.pose, at: @bay.center })
}
