// A parking request: a garage, where the ship comes in, and its bay.
import ./bay { Bay }
import ./chart
import ./flight { Flight }
import ./garage { Garage }
import ./hint { Hint }
import ./plane { Point }
import ./ship { Ship }
import ./survey
import ./valet { Legs, Manner, Valet }
import ./visit { Visit }

// The search that finds the way through a level. The chart is right only for the game's own
// garages. The survey is right for any, but breaks ties differently, and so can't take its place.
pub table Guide | legs: fn(Garage, Point, Bay) -> Legs? | hint: fn(Flight, Bay) -> Hint
    | manner: Manner {
  chart  | chart.legs_to  | chart.hint  | :brisk
  survey | survey.legs_to | survey.hint | :careful
}

// `entrance` is in meters. `memo` is what the attendant says first.
pub data Level { title: Text, memo: Text, garage: Garage, entrance: Point, bay: Bay, guide: Guide }
  where bay.route.all(gate => garage.gates.has(gate))

pub fn Level.begin(self) -> Visit {
  Visit(Flight(@garage, Ship.resting(@bay.arrival, @entrance)), @bay)
}

// The valet always starts from the entrance.
pub fn Level.valet(self) -> Valet? {
  Valet(try @guide.legs(@garage, @entrance, @bay), @guide.manner)
}

// From wherever a flight in this level has got to.
pub fn Level.hint(self, flight: Flight) -> Hint { @guide.hint(flight, @bay) }
