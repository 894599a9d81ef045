// A plain model of where a ship can get to, for checking hints and par. It shares no code with the
// chart or the survey, and isn't tied to a grid: it tries every line along which a ship can graze
// something, whether that's on its own side of a gate or on the far side.
import ./bay { margin }
import ./garage { Garage, interior }
import ./gate { Gate, Mouth }
import ./plane { Direction, Point, meter }
import ./pose { Bulk, Pose }
import ./ship { Ship }

// All the places that a ship in one pose can fly between, without a gate.
pub data Region { pose: Pose, number: Int }

pub data Link { from: Region, gate: Gate, to: Region }

// `regions` has a region's number for each place, by half the ship's width and height.
pub data Atlas { regions: Map<Point, Map<Point, Int>>, links: List<Link> }

// `landmarks` are the places, in meters, that will be asked about.
pub fn Atlas.new(garage: Garage, landmarks: [Point]) -> Atlas {
  var atlas = Atlas { regions: Map(), links: [] }
  for pose in all_poses() {
    half = half_size(pose)
    if not atlas.regions.has(half) { atlas.regions[half] = survey(garage, pose, landmarks) }
  }

  for pose in all_poses() {
    for gate in garage.gates { atlas.links.extend(atlas.links_through(gate, pose).keys()) }
  }

  atlas
}

pub fn Atlas.region_at(self, landmark: Point, pose: Pose) -> Region {
  Region { pose, number: @regions[half_size(pose)][landmark.times(meter)] }
}

// The regions in which a ship is near enough to a landmark to be parked there.
pub fn Atlas.regions_round(self, landmark: Point, pose: Pose) -> Set<Region> {
  var found = Set<Region>()
  for at, number in @regions[half_size(pose)] {
    offset = at.minus(landmark.times(meter))
    if max(offset.x.abs(), offset.y.abs()) <= margin * pose.bulk.step {
      found.add(Region { pose, number })
    }
  }

  found
}

// A ship that's between the lines could move up and left until it's on two of them.
pub fn Atlas.region_of(self, ship: Ship) -> Region {
  (here, numbers) = (ship.center(), @regions[half_size(ship.pose)])
  x = numbers.keys().map(at => at.x).filter(it => it <= here.x).max() else panic("it has no room")
  y = numbers.keys().map(at => at.y).filter(it => it <= here.y).max() else panic("it has no room")
  Region { pose: ship.pose, number: numbers[Point { x, y }] }
}

// A ship on the mouth's line, for each region from which one can take the gate.
pub fn Atlas.ships_going_into(self, gate: Gate, pose: Pose) -> List<Ship> {
  var ships = Map<Int, Ship>()
  for at, number in @regions[half_size(pose)] {
    if gate.entry.distance_to(at) == 0 and gate.entry.is_around(ship_at(at, pose).bounds()) {
      ships[number] = ship_at(at, pose)
    }
  }

  if pose.after(gate.change) is none { [] } else { ships.values() }
}

// A ship whose center is on a mouth's line is also on its twin's.
fn Atlas.links_through(self, gate: Gate, pose: Pose) -> Set<Link> {
  var found = Set<Link>()
  for at, number in @regions[half_size(pose)] {
    if gate.entry.distance_to(at) != 0 or not gate.entry.is_around(ship_at(at, pose).bounds()) {
      continue
    }

    twin = gate.carry(ship_at(at, pose)) else continue
    far = @regions[half_size(twin.pose)].get(twin.center()) else continue
    found.add(Link {
      from: Region { pose, number },
      gate,
      to: Region { pose: twin.pose, number: far },
    })
  }

  found
}

// The fewest gates that lead to `goal`, from each region that has a way there.
pub fn Atlas.distances_to(self, goal: Region) -> Map<Region, Int> {
  spread(goal, @links.map(link => (link.to, link.from)))
}

pub fn Atlas.distances_from(self, start: Region) -> Map<Region, Int> {
  spread(start, @links.map(link => (link.from, link.to)))
}

fn spread(origin: Region, steps: [(Region, Region)]) -> Map<Region, Int> {
  var distances = Map<Region, Int>(), waiting = Deque<(Region, Int)>()
  waiting.push_back((origin, 0))
  while waiting.pop_front() is some((region, distance)) {
    if distances.has(region) { continue }
    distances[region] = distance
    for (from, to) in steps {
      if from == region { waiting.push_back((to, distance + 1)) }
    }
  }

  distances
}

fn all_poses() -> List<Pose> {
  Bulk.all.flat_map(bulk => {
    Direction.all.flat_map(roof => [false, true].map(is_mirrored => Pose {
      bulk,
      roof,
      is_mirrored,
    }))
  })
}

fn half_size(pose: Pose) -> Point { Ship.resting(pose, Point {}).bounds().bottom_right() }

// Where a ship is just clear of a mouth: at its middle, and against each post.
fn approaches(mouth: Mouth, half: Point) -> List<Point> {
  (nose, side, across) = if mouth.facing.is_sideways() {
    (half.x, half.y, Direction.down)
  } else {
    (half.y, half.x, Direction.right)
  }

  slack = mouth.width * meter / 2 - side
  if slack < 0 { return [] }
  [-slack, 0, slack].map(
    offset => mouth.center().plus(mouth.facing.by(nose)).plus(across.by(offset))
  )
}

fn ship_at(center: Point, pose: Pose) -> Ship {
  Ship { pose, at: Point { x: center.x / pose.bulk.step, y: center.y / pose.bulk.step } }
}

// Where a ship's corner meets a corner of a wall, a car or the garage.
fn grazes(garage: Garage, half: Point) -> List<Point> {
  [interior.top_left().plus(half), interior.bottom_right().minus(half)].list()
    + garage.blocks.flat_map(block => [
      block.area.top_left().minus(half),
      block.area.bottom_right().plus(half),
    ])
}

// The lines along which a ship that's partway into a gate would graze something on the far side.
fn grazes_through(garage: Garage, gate: Gate, pose: Pose) -> List<Point> {
  changed = pose.after(gate.change) else return []
  middle = gate.exit.center()
  grazes(garage, half_size(changed))
    .flat_map(at => [Point { ..middle, x: at.x }, Point { ..middle, y: at.y }])
    .filter(
      at => gate.exit.is_around(ship_at(at, changed).bounds()) and gate.exit.distance_to(at) <= 0
    )
    .filter_map(at => gate.reversed().carry(ship_at(at, changed))?.center())
}

// Numbers the places that have room, so that two share a number if a ship can fly between them.
fn survey(garage: Garage, pose: Pose, landmarks: [Point]) -> Map<Point, Int> {
  half = half_size(pose)
  var marks = grazes(garage, half)
  slack = Point { x: margin, y: margin }.times(pose.bulk.step)
  for at in landmarks.map(it => it.times(meter)) {
    marks.extend([at.minus(slack), at, at.plus(slack)])
  }

  for gate in garage.gates {
    marks.append(
      [gate.entry.center()] + approaches(gate.entry, half) + grazes_through(garage, gate, pose)
    )
  }

  xs = Set.of(marks.map(mark => mark.x)).keys().sorted()
  ys = Set.of(marks.map(mark => mark.y)).keys().sorted()

  var numbers = Map<Point, Int>()
  for number in 0..xs.size * ys.size {
    (column, row) = (number % xs.size, number / xs.size)
    var waiting = [(Point { x: xs[column], y: ys[row] }, column, row)].list()
    while waiting.pop() is some((from, i, j)) {
      if not (0 <= i < xs.size and 0 <= j < ys.size) { continue }
      to = Point { x: xs[i], y: ys[j] }
      if numbers.has(to) or not can_move(garage, pose, from, to) { continue }
      numbers[to] = number
      waiting.extend([(to, i - 1, j), (to, i + 1, j), (to, i, j - 1), (to, i, j + 1)])
    }
  }

  numbers
}

// Nothing changes between one line and the next, so the middle of a move stands for all of it.
fn can_move(garage: Garage, pose: Pose, from: Point, to: Point) -> Bool {
  middle = Point { x: (from.x + to.x) / 2, y: (from.y + to.y) / 2 }
  garage.has_room_for(ship_at(to, pose)) and garage.has_room_for(ship_at(middle, pose))
}
