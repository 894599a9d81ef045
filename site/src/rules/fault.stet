// What can be wrong with a design.
import ./garage { are_apart, interior }
import ./gate { Gate, Mouth }
import ./layout { Layout }
import ./plane { Point, Rect, meter }
import ./room { are_exclusive, is_wholly_in_air }

// A gate here stands for the mouth that's its entry.
pub type Fault =
  | unbacked(Gate)
  | obstructed(Gate)
  | crowded(Gate, Gate)
  | cramped_entrance
  | no_shape
  | shape_not_offered
  | long_title
  | valet_failed

// The faults that keep a ship from flying in a layout at all.
pub fn in_structure(layout: Layout) -> List<Fault> {
  claim result.has(:cramped_entrance) != is_wholly_in_air(layout.shell(), layout.ship())

  shell = layout.shell()
  ways = layout.ways()
  var faults =
    ways.filter(gate => not is_backed(layout, gate.entry)).map(gate => Fault.unbacked(gate))
  faults.append(
    ways.filter(gate => not shell.is_open(apron(gate.entry))).map(gate => Fault.obstructed(gate))
  )
  faults.append(crowding(ways))
  if not shell.is_open(layout.ship().bounds()) { faults.push(:cramped_entrance) }
  faults
}

fn crowding(ways: [Gate]) -> List<Fault> {
  claim every fault in result { fault is :crowded(a, b) and not are_exclusive(a, b) }
  claim if result.is_empty() {
    every later in 0..ways.size {
      every earlier in 0..later { are_exclusive(ways[earlier], ways[later]) }
    }
  }

  var faults = List<Fault>()
  for index, gate in ways {
    faults.append(
      ways[..index]
        .filter(other => not are_apart(other, gate))
        .map(other => Fault.crowded(other, gate))
    )
  }

  faults
}

// The 3 m in front of a mouth.
pub fn apron(mouth: Mouth) -> Rect { mouth.strip(3) }

// Several walls may share the job, so this goes a square meter at a time.
fn is_backed(layout: Layout, mouth: Mouth) -> Bool {
  corner = mouth.strip(-1).top_left()
  every offset in 0..mouth.width {
    is_concrete(layout, corner.plus(mouth.facing.along().by(offset * meter)))
  }
}

fn is_concrete(layout: Layout, corner: Point) -> Bool {
  square = Rect.between(corner, corner.plus(Point { x: meter, y: meter }))
  not interior.contains(square)
    or layout.obstacles.any(it => it.material == :concrete and it.block().area.contains(square))
}
