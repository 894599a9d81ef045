// Finds the ways through a home-made garage.
//
// The chart tries only whole meters, and goes through the middle of each mouth, which is enough for
// the game's own garages. Here a gap may leave a ship 10 cm to spare, or a wall may stand so near a
// mouth that the ship has to go in at one side of it and come out at the other.
import ./bay { Bay, berth }
import ./flight { Flight }
import ./floor { Floor, Lane, lanes, mark_before, ship_at }
import ./garage { Garage }
import ./gate { Gate }
import ./hint { Hint, first_move }
import ./plane { Point }
import ./pose { Pose, footprints }
import ./room { is_all_air }
import ./ship { Part, Ship }
import ./valet { Legs }

// `floors` has one for each footprint.
type Survey { gates: List<Gate>, floors: List<Floor> }

fn Survey.new(garage: Garage) -> Survey {
  Survey { gates: garage.gates, floors: footprints.map(pose => Floor(garage, pose)) }
}

fn Survey.floor_for(self, pose: Pose) -> read Floor {
  @floors[2 * Int(pose.bulk) + if pose.roof.is_sideways() { 1 } else { 0 }]
}

// All the places that a ship in one pose can fly between, without a gate.
data Zone { pose: Pose, number: Int }

fn Survey.zone_of(self, ship: Ship) -> Zone? {
  Zone { pose: ship.pose, number: try @floor_for(ship.pose).zone_of(ship) }
}

// A straight way through a gate.
data Crossing { gate: Gate, entry: Lane, exit: Lane, to: Zone }

// A way to each zone that the ship can reach, by the fewest gates. The shortest come first.
fn Survey.routes_from(self, ship: Ship) -> Map<Zone, List<Crossing>> {
  var routes = Map<Zone, List<Crossing>>(), waiting = Deque<Zone>()
  start = @zone_of(ship) else return routes
  routes[start] = []
  waiting.push_back(start)
  while waiting.pop_front() is some(zone) {
    for gate in @gates {
      for lane in lanes(gate, zone.pose) {
        crossing = @cross(zone, gate, lane) else continue
        if routes.has(crossing.to) { continue }
        routes[crossing.to] = routes[zone] + [crossing]
        waiting.push_back(crossing.to)
      }
    }
  }

  routes
}

fn Survey.cross(self, from: Zone, gate: Gate, lane: Lane) -> Crossing? {
  if @floor_for(from.pose).zone_at(lane.first) != some(from.number) { return none }
  beyond = try gate.carry(ship_at(lane.first.minus(lane.facing.by(1)), from.pose))
  threshold = mark_before(beyond)

  // A gate that shrinks the ship leads from every other lane to halfway between two.
  if ship_at(threshold, beyond.pose) != beyond { return none }
  exit = Lane(gate.exit, beyond.pose, threshold)
  number = try @floor_for(beyond.pose).zone_at(exit.first)
  Crossing { gate, entry: lane, exit, to: Zone { pose: beyond.pose, number } }
}

// Every bay that a ship can be asked to park in here, each made from a shortest route.
pub fn bays(garage: Garage, arrival: Ship, center: Point) -> List<Bay> {
  claim every bay in result {
    bay.arrival == arrival.pose
      and bay.center == center
      and not bay.route.is_empty()
      and every part: Part { is_all_air(garage, bay.slot(part)) }
  }

  survey = Survey(garage)
  var found = List<Bay>()
  for zone, route in survey.routes_from(arrival) {
    if route.is_empty() or survey.zone_of(berth(garage, zone.pose, center)) != some(zone) {
      continue
    }

    bay = Bay.along(arrival.pose, route.map(it => it.gate), center)
      else panic("the route was flown")
    if Part.all.all(part => garage.is_open(bay.slot(part))) { found.push(bay) }
  }

  found.sorted_by(
    bay => (bay.route.size, Int(bay.pose.bulk), bay.pose.is_mirrored, Int(bay.pose.roof))
  )
}

fn Survey.route_between(self, from: Ship, to: Ship) -> List<Crossing>? {
  goal = try @zone_of(to)
  @routes_from(from).get(goal)
}

// The gates on a shortest way to the bay, from anywhere that a ship can be.
fn route_to(garage: Garage, ship: Ship, bay: Bay) -> List<Gate>? {
  route = try Survey(garage).route_between(ship, berth(garage, bay.pose, bay.center))
  route.map(it => it.gate)
}

// A wall can stand so near a mouth that it matters which side of it the ship came out on.
pub fn hint(flight: Flight, bay: Bay) -> Hint {
  first_move(route_to(flight.garage, flight.ship, bay) else panic("every move can be undone"))
}

// A shortest way to the bay, for the valet. `entrance` is in meters.
pub fn legs_to(garage: Garage, entrance: Point, bay: Bay) -> Legs? {
  survey = Survey(garage)
  ship = Ship.resting(bay.arrival, entrance)
  goal = berth(garage, bay.pose, bay.center)
  var legs: Legs = []
  var pose = ship.pose, here = try survey.floor_for(ship.pose).mark_by(ship)
  for crossing in try survey.route_between(ship, goal) {
    approach = survey.floor_for(pose).way_out(crossing.entry)
    emerged = survey.floor_for(crossing.to.pose).way_out(crossing.exit)
    beyond = try crossing.gate.reversed().carry(ship_at(emerged, crossing.to.pose))
    legs.push(survey.leg(pose, here, approach) + [beyond.at])
    pose = crossing.to.pose
    here = emerged
  }

  legs + [survey.leg(pose, here, try survey.floor_for(pose).mark_by(goal)) + [goal.at]]
}

fn Survey.leg(self, pose: Pose, from: Point, to: Point) -> List<Point> {
  @floor_for(pose).corners(from, to).map(mark => ship_at(mark, pose).at)
}
