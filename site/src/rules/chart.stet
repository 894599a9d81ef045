// Finds the ways through one of the game's own garages, by searching every pose at every whole
// meter. The nights are made from its answers, so those can't change.
import ./bay { Bay }
import ./flight { Flight }
import ./garage { Garage }
import ./gate { Gate, Mouth }
import ./hint { Hint, first_move }
import ./plane { Direction, Point, Rect, meter }
import ./pose { Pose }
import ./ship { Ship }
import ./valet { Legs }

// `at` is in meters.
pub data Spot { pose: Pose, at: Point }

pub fn Spot.bounds(self) -> Rect { Ship.resting(@pose, @at).bounds() }

// The nearest spot that's squarely in front of a mouth, and wholly out of it.
pub fn Spot.in_front_of(mouth: Mouth, pose: Pose) -> Spot {
  bounds = Spot { pose, at: Point {} }.bounds()
  length = if mouth.facing.is_sideways() { bounds.right } else { bounds.bottom }
  Spot { pose, at: mouth.at.plus(mouth.facing.by(length.ceil_div(meter))) }
}

// A spot on a path, and the gate that was taken to reach it, if any.
pub data Stop { spot: Spot, gate: Gate? = none }

pub data Plan { pose: Pose, stops: List<Stop> }

pub fn Plan.route(self) -> List<Gate> { @stops.filter_map(stop => stop.gate) }

// A plan for each pose in which a ship can reach `goal`. Those with the fewest gates come first.
pub fn plans(garage: Garage, start: Spot, goal: Point) -> List<Plan> {
  var search = Search {}
  var entrances = [Trail { stop: Stop { spot: start }, previous: none }].list()
  while not entrances.is_empty() {
    var further = List<Trail>()
    for entrance in entrances { further.append(search.flood(garage, entrance)) }
    entrances = further
  }

  var found = List<Plan>()
  for index, trail in search.trails {
    if trail.stop.spot.at == goal { found.push(search.plan_ending_at(index)) }
  }

  found
}

fn plan_to(garage: Garage, start: Spot, goal: Spot) -> Plan? {
  plans(garage, start, goal.at).first_where(plan => plan.pose == goal.pose)
}

fn plan_to_bay(garage: Garage, start: Spot, bay: Bay) -> Plan? {
  plan_to(garage, start, Spot { pose: bay.pose, at: bay.center })
}

pub fn hint(flight: Flight, bay: Bay) -> Hint {
  latest = flight.gates_taken.last() else return first_move(bay.route)
  hint_after(flight.garage, bay, latest, flight.ship.pose)
}

// In the game's own garages nothing else about a flight matters, so a test can try every case.
fn hint_after(garage: Garage, bay: Bay, latest: Gate, pose: Pose) -> Hint {
  // Between gates, a ship can always fly back to where it came out.
  plan = plan_to_bay(garage, Spot.in_front_of(latest.exit, pose), bay)
    else return :take_gate(latest.reversed())
  first_move(plan.route())
}

// A shortest way to the bay, for the valet. `entrance` is in meters.
pub fn legs_to(garage: Garage, entrance: Point, bay: Bay) -> Legs? {
  plan_to_bay(garage, Spot { pose: bay.arrival, at: entrance }, bay)?.legs(garage)
}

fn Plan.legs(self, garage: Garage) -> Legs {
  var legs: Legs = []
  var leg = List<Spot>()
  for stop in @stops {
    if stop.gate is some(gate) {
      // Aiming well inside the wall carries the ship through.
      inside = gate.entry.at.minus(gate.entry.facing.by(4))
      legs.push(in_steps(corners(garage, leg) + [inside], leg[0].pose))
      leg.clear()
    }

    leg.push(stop.spot)
  }

  legs.push(in_steps(corners(garage, leg), @pose))
  legs
}

fn in_steps(meters: [Point], pose: Pose) -> List<Point> {
  meters.map(at => at.times(pose.bulk.steps_per_meter))
}

// Thins out a path, to points that have nothing but open air in the rectangle between them.
fn corners(garage: Garage, path: [Spot]) -> List<Point> {
  var kept = [path[0].at].list()
  var swept = path[0].bounds()
  for index in 1..path.size {
    swept = enclosing(swept, path[index].bounds())
    if not garage.is_open(swept) {
      kept.push(path[index - 1].at)
      swept = enclosing(path[index - 1].bounds(), path[index].bounds())
    }
  }

  kept.push(path[path.size - 1].at)
  kept
}

fn enclosing(a: Rect, b: Rect) -> Rect {
  Rect {
    left: min(a.left, b.left),
    top: min(a.top, b.top),
    right: max(a.right, b.right),
    bottom: max(a.bottom, b.bottom),
  }
}

// `previous` is a position in the search's trails.
data Trail { stop: Stop, previous: Int? }

const spots_per_pose = garage.width * garage.height
const pose_count = 24

type Search {
  trails: List<Trail> = [],
  was_tried: List<Bool> = List.filled(pose_count * spots_per_pose, false),
}

fn number_of(spot: Spot) -> Int {
  pose = Int(spot.pose.bulk) * 8
    + Int(spot.pose.roof) * 2
    + if spot.pose.is_mirrored { 1 } else { 0 }
  pose * spots_per_pose + spot.at.y * garage.width + spot.at.x
}

// Whether this spot is both new to the search and roomy enough.
fn Search.try_spot(edit self, garage: Garage, spot: Spot) -> Bool {
  number = number_of(spot)
  if @was_tried[number] { return false }
  @was_tried[number] = true
  garage.is_open(spot.bounds())
}

// Visits all that can be reached without another gate, and returns the ways on from there.
fn Search.flood(edit self, garage: Garage, entrance: Trail) -> List<Trail> {
  var onward = List<Trail>()
  if not @try_spot(garage, entrance.stop.spot) { return onward }
  crossings = crossings_for(garage, entrance.stop.spot.pose)
  var next = @trails.size
  @trails.push(entrance)
  while next < @trails.size {
    here = @trails[next].stop.spot
    for crossing in crossings {
      if crossing.from == here.at { onward.push(Trail { stop: crossing.to, previous: next }) }
    }

    for direction in Direction.all {
      spot = Spot { ..here, at: here.at.plus(direction.by(1)) }
      if @try_spot(garage, spot) { @trails.push(Trail { stop: Stop { spot }, previous: next }) }
    }

    next += 1
  }

  onward
}

fn Search.plan_ending_at(self, end: Int) -> Plan {
  var stops = List<Stop>()
  var next: Int? = end
  while next is some(index) {
    stops.push(@trails[index].stop)
    next = @trails[index].previous
  }

  Plan { pose: @trails[end].stop.spot.pose, stops: stops.reversed() }
}

data Crossing { from: Point, to: Stop }

fn crossings_for(garage: Garage, pose: Pose) -> List<Crossing> {
  garage.gates.filter_map(gate => {
    changed = try pose.after(gate.change)
    if not gate.admits(pose) { return none }
    to = Stop { spot: Spot.in_front_of(gate.exit, changed), gate }
    Crossing { from: Spot.in_front_of(gate.entry, pose).at, to }
  })
}
