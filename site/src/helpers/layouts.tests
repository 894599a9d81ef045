// Layouts that the tests share, and the bays and levels that they make.
import ../rules/bay { Bay }
import ../rules/editing { Edit }
import ../rules/fault
import ../rules/garage { Garage }
import ../rules/gate { Letter }
import ../rules/inspection { approve }
import ../rules/layout { Design, Layout, Obstacle, Pair, Place }
import ../rules/level { Level }
import ../rules/plane { Direction, Point }
import ../rules/pose { Change, Pose }
import ../rules/survey

pub fn at(x: Int, y: Int) -> Place { Point { x, y } }

pub fn wall_at(left: Int, top: Int, right: Int, bottom: Int) -> Obstacle {
  Obstacle { material: :concrete, left, top, right, bottom }
}

pub fn pair(
  letter: Letter,
  change: Change,
  first: Place,
  facing: Direction,
  width: Int,
  twin: Place,
) -> Pair {
  Pair { letter, change, first, facing, width, twin }
}

// The draft that most of the workshop's tests start from.
pub fn two_rooms(shape: Pose? = none) -> Layout {
  Layout {
    obstacles: [wall_at(38, 2, 42, 48)],
    pairs: [
      pair(:a, :mirror, at(38, 12), :left, 8, at(78, 12)),
      pair(:b, :grow, at(38, 36), :left, 8, at(42, 36)),
    ],
    entrance: at(20, 12),
    arrival: :medium,
    bay: at(60, 25),
    shape,
  }
}

pub fn with_gap(lower_wall: Int) -> Layout {
  Layout { ..two_rooms(), obstacles: [wall_at(38, 2, 42, 22), wall_at(38, lower_wall, 42, 48)] }
}

// The wall is clear of a large ship's paint, but 40 cm inside the bumpers of one that's centered.
pub fn with_overhang() -> Layout {
  Layout { ..two_rooms(), obstacles: [wall_at(38, 2, 42, 48), wall_at(58, 18, 70, 21)] }
}

// The only way to the bay is through B. Ahead of its twin there's just a 9 m gap, which is off
// center.
pub fn with_offset_exit(gap_top: Int) -> Layout {
  Layout {
    ..two_rooms(),
    obstacles: [
      wall_at(38, 2, 42, 48),
      wall_at(45, 2, 47, gap_top),
      wall_at(45, gap_top + 9, 47, 48),
    ],
    pairs: [two_rooms().pairs[1]],
  }
}

// A wall divides the garage, apart from the 3 m in front of a mouth.
pub fn with_divided_mouth() -> Layout {
  Layout {
    ..two_rooms(),
    obstacles: [wall_at(2, 25, 75, 26)],
    pairs: [pair(:a, :turn_right, at(78, 25), :left, 16, at(20, 2))],
    bay: at(40, 38),
  }
}

pub fn two_rooms_with(walls: [Obstacle], pairs: [Pair] = two_rooms().pairs) -> Layout {
  Layout { ..two_rooms(), obstacles: two_rooms().obstacles + walls, pairs, entrance: at(10, 40) }
}

// The wall is 7 m from gate A's first mouth, and a medium ship is 6.4 m long.
pub fn with_short_approach() -> Layout { two_rooms_with([wall_at(30, 8, 31, 16)]) }

pub const longest_emoji = "👩🏽‍❤️‍💋‍👨🏿"

pub const zoe = "<b>Zoë & Harv</b> #1?"

pub fn shared_rooms() -> Design {
  Design { title: zoe, layout: two_rooms(Pose { is_mirrored: true }) }
}

// It has 40 walls and rows of cars, five gates and 40 of the longest emoji, and passes inspection.
pub fn largest() -> Design {
  var plan = shared_rooms().layout
  for _ in 0..3 { plan = Edit.add_gate.applied_to(plan) }
  plan.pairs[4].first = at(60, 48)
  plan.pairs[4].twin = at(60, 2)
  for x in 8..27 {
    plan.obstacles.extend([wall_at(x, 2, x + 1, 3 + x % 3), wall_at(x, 47, x + 1, 48)])
  }

  plan.obstacles.push(Obstacle { material: :parked_cars, left: 66, top: 46, right: 76, bottom: 48 })
  Design { title: longest_emoji.repeat(40), layout: plan }
}

pub fn bays_of(layout: Layout) -> List<Bay> {
  expect fault.in_structure(layout).is_empty()
  survey.bays(Garage(layout.blocks(), layout.gates()), layout.ship(), layout.bay)
}

pub fn level_of(layout: Layout, shape: Pose) -> Level {
  approve(Design { title: "", layout: Layout { ..layout, shape } }).level
}
