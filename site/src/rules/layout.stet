// A garage as its maker lays it out, in whole meters. It needn't be finished, or make sense.
import json { Json }
import ./garage {
  Block, Garage, Material, car_height, car_length, floor_bottom, floor_left, floor_right, floor_top,
}
import ./gate { Gate, Letter, Mouth }
import ./level { Level }
import ./plane { Point, Rect, meter }
import ./pose { Bulk, Change, Pose }
import ./ship { Ship }

pub const most_obstacles = 40

// A place on the open floor, or on its edge.
pub type Place = Point where floor_left <= it.x <= floor_right and floor_top <= it.y <= floor_bottom

// A wall, or a row of cars.
pub data Obstacle { material: Material, left: Int, top: Int, right: Int, bottom: Int }
  where is_obstacle(material, left, top, right, bottom)

fn is_obstacle(material: Material, left: Int, top: Int, right: Int, bottom: Int) -> Bool {
  floor_left <= left < right <= floor_right
    and floor_top <= top < bottom <= floor_bottom
    and (material == :concrete or (bottom - top == car_height and (right - left) % car_length == 0))
}

pub fn Obstacle.between(
  material: Material,
  left: Int,
  top: Int,
  right: Int,
  bottom: Int,
) -> Obstacle? {
  if is_obstacle(material, left, top, right, bottom) {
    Obstacle { material, left, top, right, bottom }
  } else {
    none
  }
}

pub fn Obstacle.block(self) -> Block {
  Block { material: @material, area: Rect.from_meters(@left, @top, @right, @bottom) }
}

// Whether a first mouth and its twin would both have an even width, from 4 to 16 m.
pub table is_allowed(change: Change, width: Int) -> Bool {
  :grow            | 4 or 6 or 8                         => true
  :shrink          | 8 or 12 or 16                       => true
  :grow or :shrink | _                                   => false
  _                | 4 or 6 or 8 or 10 or 12 or 14 or 16 => true
  _                | _                                   => false
}

// All that's chosen about a gate. The twin's facing and width follow.
pub data Pair {
  letter: Letter,
  change: Change,
  first: Place,
  facing: plane.Direction,
  width: Int,
  twin: Place,
} where is_allowed(change, width)

pub fn Pair.gate(self) -> Gate {
  claim result.entry.width % 2 == 0 and 4 <= result.entry.width <= 16
  claim result.exit.width % 2 == 0 and 4 <= result.exit.width <= 16

  Gate(@letter, @change, Mouth { at: @first, facing: @facing, width: @width }, @twin)
}

// A letter is used once at most, so there are up to five.
pub fn are_in_order(pairs: [Pair]) -> Bool {
  pairs.size <= 5 and every i in 1..pairs.size { Int(pairs[i - 1].letter) < Int(pairs[i].letter) }
}

// `arrival` is the size of the ship that comes in, and `shape` is the one that's chosen for the
// bay.
pub data Layout {
  obstacles: List<Obstacle>,
  pairs: List<Pair>,
  entrance: Place,
  arrival: Bulk,
  bay: Place,
  shape: Pose?,
} where obstacles.size <= most_obstacles and are_in_order(pairs)

pub fn Layout.blocks(self) -> List<Block> { @obstacles.map(obstacle => obstacle.block()) }
pub fn Layout.gates(self) -> List<Gate> { @pairs.map(pair => pair.gate()) }

// Each gate, once for each of its mouths.
pub fn Layout.ways(self) -> List<Gate> { @gates().flat_map(gate => [gate, gate.reversed()]) }

// The walls and cars alone, which make a garage wherever the mouths are.
pub fn Layout.shell(self) -> Garage { Garage(@blocks(), []) }

pub fn Layout.ship(self) -> Ship { Ship.resting(Pose { bulk: @arrival }, @entrance) }

pub data Design { title: Text, layout: Layout }

pub Design is Json

pub fn Design.name(self) -> Text {
  if @title.is_blank() { "Untitled garage" } else { @title }
}

pub const empty = Design {
  title: "",
  layout: Layout {
    obstacles: [],
    pairs: [],
    entrance: Point { x: 14, y: 25 },
    arrival: :medium,
    bay: Point { x: 66, y: 25 },
    shape: none,
  },
}

pub fn copy_of(level: Level) -> Design {
  layout = Layout {
    obstacles: level.garage.blocks.map(block => Obstacle {
      material: block.material,
      left: block.area.left / meter,
      top: block.area.top / meter,
      right: block.area.right / meter,
      bottom: block.area.bottom / meter,
    }),
    pairs: level.garage.gates.filter(gate => not gate.is_back).map(gate => Pair {
      letter: gate.letter,
      change: gate.change,
      first: gate.entry.at,
      facing: gate.entry.facing,
      width: gate.entry.width,
      twin: gate.exit.at,
    }),
    entrance: level.entrance,
    arrival: level.bay.arrival.bulk,
    bay: level.bay.center,
    shape: level.bay.pose,
  }

  Design { title: level.title, layout }
}
