// Finds the ways through a garage, by searching every pose at every whole meter.
import ./garage { Garage }
import ./gate { Gate, Mouth }
import ./plane { Direction, Point, Rect, meter }
import ./pose { Pose }
import ./ship { Ship }

// `at` is in meters.
pub data Spot { pose: Pose, at: Point }

pub fn Spot.bounds(self) -> Rect { Ship.resting(@pose, @at).bounds() }

// The nearest spot that's squarely in front of a mouth, and wholly out of it.
pub fn Spot.in_front_of(mouth: Mouth, pose: Pose) -> Spot {
  bounds = Spot { pose, at: Point {} }.bounds()
  length = if mouth.facing.is_sideways() { bounds.right } else { bounds.bottom }
  Spot { pose, at: mouth.at.plus(mouth.facing.by(length.ceil_div(meter))) }
}

// A spot on a path, and the gate that was taken to reach it, if any.
pub data Stop { spot: Spot, gate: Gate? = none }

pub data Plan { pose: Pose, stops: List<Stop> }

pub fn Plan.route(self) -> List<Gate> { @stops.filter_map(stop => stop.gate) }

// A plan for each pose in which a ship can reach `goal`. Those with the fewest gates come first.
pub fn plans(garage: Garage, start: Spot, goal: Point) -> List<Plan> {
  var search = Search {}
  var entrances = [Trail { stop: Stop { spot: start }, previous: none }].list()
  while not entrances.is_empty() {
    var further = List<Trail>()
    for entrance in entrances { further.append(search.flood(garage, entrance)) }
    entrances = further
  }

  var found = List<Plan>()
  for index, trail in search.trails {
    if trail.stop.spot.at == goal { found.push(search.plan_ending_at(index)) }
  }

  found
}

pub fn plan_to(garage: Garage, start: Spot, goal: Spot) -> Plan? {
  plans(garage, start, goal.at).first_where(plan => plan.pose == goal.pose)
}

// `previous` is a position in the search's trails.
data Trail { stop: Stop, previous: Int? }

const spots_per_pose = garage.width * garage.height
const pose_count = 24

type Search {
  trails: List<Trail> = [],
  was_tried: List<Bool> = List.filled(pose_count * spots_per_pose, false),
}

fn number_of(spot: Spot) -> Int {
  pose = Int(spot.pose.bulk) * 8
    + Int(spot.pose.roof) * 2
    + if spot.pose.is_mirrored { 1 } else { 0 }
  pose * spots_per_pose + spot.at.y * garage.width + spot.at.x
}

// Whether this spot is both new to the search and roomy enough.
fn Search.try_spot(edit self, garage: Garage, spot: Spot) -> Bool {
  number = number_of(spot)
  if @was_tried[number] { return false }
  @was_tried[number] = true
  garage.is_open(spot.bounds())
}

// Visits all that can be reached without another gate, and returns the ways on from there.
fn Search.flood(edit self, garage: Garage, entrance: Trail) -> List<Trail> {
  var onward = List<Trail>()
  if not @try_spot(garage, entrance.stop.spot) { return onward }
  crossings = crossings_for(garage, entrance.stop.spot.pose)
  var next = @trails.size
  @trails.push(entrance)
  while next < @trails.size {
    here = @trails[next].stop.spot
    for crossing in crossings {
      if crossing.from == here.at { onward.push(Trail { stop: crossing.to, previous: next }) }
    }

    for direction in Direction.all {
      spot = Spot { ..here, at: here.at.plus(direction.by(1)) }
      if @try_spot(garage, spot) { @trails.push(Trail { stop: Stop { spot }, previous: next }) }
    }

    next += 1
  }

  onward
}

fn Search.plan_ending_at(self, end: Int) -> Plan {
  var stops = List<Stop>()
  var next: Int? = end
  while next is some(index) {
    stops.push(@trails[index].stop)
    next = @trails[index].previous
  }

  Plan { pose: @trails[end].stop.spot.pose, stops: stops.reversed() }
}

data Crossing { from: Point, to: Stop }

fn crossings_for(garage: Garage, pose: Pose) -> List<Crossing> {
  garage.gates.filter_map(gate => {
    changed = try pose.after(gate.change)
    if not gate.admits(pose) { return none }
    to = Stop { spot: Spot.in_front_of(gate.exit, changed), gate }
    Crossing { from: Spot.in_front_of(gate.entry, pose).at, to }
  })
}
