// A plain model of where a ship can get to, for checking hints. It shares no code with the chart,
// and isn't tied to whole meters: it tries every line along which a ship can graze something.
import ./garage { Garage, interior }
import ./gate { Gate, Mouth }
import ./plane { Direction, Point, Rect, meter }
import ./pose { Bulk, Pose }
import ./ship { Ship }

// All the places that a ship in one pose can fly between, without a gate.
pub data Region { pose: Pose, number: Int }

pub data Link { from: Region, gate: Gate, to: Region }

// `regions` has a region's number for each place, by half the ship's width and height.
pub data Atlas { regions: Map<Point, Map<Point, Int>>, links: List<Link> }

// `landmarks` are the places, in meters, that will be asked about.
pub fn Atlas.new(garage: Garage, landmarks: [Point]) -> Atlas {
  var atlas = Atlas { regions: Map(), links: [] }
  for pose in all_poses() {
    half = half_size(pose)
    if not atlas.regions.has(half) { atlas.regions[half] = survey(garage, half, landmarks) }
  }

  for pose in all_poses() {
    for gate in garage.gates {
      changed = pose.after(gate.change) else continue
      for from in atlas.regions_by(gate.entry, pose) {
        for to in atlas.regions_by(gate.exit, changed) { atlas.links.push(Link { from, gate, to }) }
      }
    }
  }

  atlas
}

pub fn Atlas.region_at(self, landmark: Point, pose: Pose) -> Region {
  Region { pose, number: @regions[half_size(pose)][landmark.times(meter)] }
}

// The regions in which a ship can line up with a mouth.
pub fn Atlas.regions_by(self, mouth: Mouth, pose: Pose) -> Set<Region> {
  half = half_size(pose)
  Set.of(approaches(mouth, half)
    .filter_map(at => Region { pose, number: try @regions[half].get(at) }))
}

// The fewest gates that lead to `goal`, from each region that has a way there.
pub fn Atlas.distances_to(self, goal: Region) -> Map<Region, Int> {
  spread(goal, @links.map(link => (link.to, link.from)))
}

pub fn Atlas.distances_from(self, start: Region) -> Map<Region, Int> {
  spread(start, @links.map(link => (link.from, link.to)))
}

fn spread(origin: Region, steps: [(Region, Region)]) -> Map<Region, Int> {
  var distances = Map<Region, Int>(), waiting = Deque<(Region, Int)>()
  waiting.push_back((origin, 0))
  while waiting.pop_front() is some((region, distance)) {
    if distances.has(region) { continue }
    distances[region] = distance
    for (from, to) in steps {
      if from == region { waiting.push_back((to, distance + 1)) }
    }
  }

  distances
}

fn all_poses() -> List<Pose> {
  Bulk.all.flat_map(bulk => {
    Direction.all.flat_map(roof => [false, true].map(is_mirrored => Pose {
      bulk,
      roof,
      is_mirrored,
    }))
  })
}

fn half_size(pose: Pose) -> Point { Ship.resting(pose, Point {}).bounds().bottom_right() }

// Where a ship is just clear of a mouth: at its middle, and against each post.
fn approaches(mouth: Mouth, half: Point) -> List<Point> {
  (nose, side, across) = if mouth.facing.is_sideways() {
    (half.x, half.y, Direction.down)
  } else {
    (half.y, half.x, Direction.right)
  }

  slack = mouth.width * meter / 2 - side
  if slack < 0 { return [] }
  [-slack, 0, slack].map(
    offset => mouth.center().plus(mouth.facing.by(nose)).plus(across.by(offset))
  )
}

// Numbers the places that have room, so that two share a number if a ship can fly between them.
fn survey(garage: Garage, half: Point, landmarks: [Point]) -> Map<Point, Int> {
  var marks = landmarks.map(at => at.times(meter))
  marks.extend([interior.top_left().plus(half), interior.bottom_right().minus(half)])
  for block in garage.blocks {
    marks.extend([block.area.top_left().minus(half), block.area.bottom_right().plus(half)])
  }

  for gate in garage.gates { marks.append(approaches(gate.entry, half)) }
  xs = Set.of(marks.map(mark => mark.x)).keys().sorted()
  ys = Set.of(marks.map(mark => mark.y)).keys().sorted()

  var numbers = Map<Point, Int>()
  for number in 0..xs.size * ys.size {
    (column, row) = (number % xs.size, number / xs.size)
    var waiting = [(Point { x: xs[column], y: ys[row] }, column, row)].list()
    while waiting.pop() is some((from, i, j)) {
      if not (0 <= i < xs.size and 0 <= j < ys.size) { continue }
      to = Point { x: xs[i], y: ys[j] }
      if numbers.has(to) or not garage.is_open(swept(from, to, half)) { continue }
      numbers[to] = number
      waiting.extend([(to, i - 1, j), (to, i + 1, j), (to, i, j - 1), (to, i, j + 1)])
    }
  }

  numbers
}

fn swept(from: Point, to: Point, half: Point) -> Rect {
  path = Rect.between(from, to)
  Rect.between(path.top_left().minus(half), path.bottom_right().plus(half))
}
