// The eight garages of the day shift. All lengths are in meters.
import ./bay { Bay }
import ./garage { Garage, cars, wall }
import ./gate { Gate, Mouth }
import ./level { Level }
import ./night_shift
import ./plane { Direction, Point }
import ./pose { Pose }

pub const day_shift: List<Level> = [
  visitor_parking(),
  compacts_only(),
  parallel_parking(),
  order_of_business(),
  return_ticket(),
  two_wrongs(),
  low_clearance(),
  the_long_way_round(),
]

// Levels are numbered from 0, and the night shift goes on from where the day shift ends.
pub fn numbered(number: Int) -> Level {
  if is_night(number) { night_shift.level(night_of(number)) } else { day_shift[number] }
}

// This doesn't make the garage, which would be slow for a long list of nights.
pub fn title_of(number: Int) -> Text {
  if is_night(number) { night_shift.title(night_of(number)) } else { day_shift[number].title }
}

pub fn is_night(number: Int) -> Bool { number >= day_shift.size }

fn night_of(number: Int) -> Int { number - day_shift.size + 1 }

fn at(x: Int, y: Int) -> Point { Point { x, y } }

fn mouth(x: Int, y: Int, facing: Direction, width: Int) -> Mouth {
  Mouth { at: at(x, y), facing, width }
}

fn bay_after(route: [Gate], center: Point, arrival: Pose = Pose {}) -> Bay {
  Bay.along(arrival, route, center) else panic("a gate on the route is shut")
}

fn visitor_parking() -> Level {
  a = Gate(:a, :mirror, mouth(78, 12, :left, 8), at(78, 36))
  b = Gate(:b, :grow, mouth(42, 36, :right, 8), at(38, 36))
  blocks = [
    wall(2, 24, 78, 26),
    wall(38, 26, 42, 48),
    cars(15, 2, 24),
    cars(7, 43, 48),
    cars(7, 2, 48),
  ]
  Level {
    title: "Visitor Parking",
    memo: "Your bay is downstairs. It's twice your size, with the fin on the other side. Hold → to fly into gate A.",
    garage: Garage(blocks, [a, b]),
    entrance: at(24, 12),
    bay: bay_after([a, b], at(14, 37)),
    guide: :chart,
  }
}

fn compacts_only() -> Level {
  a = Gate(:a, :shrink, mouth(22, 48, :up, 16), at(22, 2))
  b = Gate(:b, :mirror, mouth(68, 24, :up, 8), at(68, 26))
  blocks = [
    wall(2, 24, 12, 26),
    wall(36, 2, 46, 10),
    wall(36, 14, 46, 48),
    wall(46, 24, 78, 26),
    cars(2, 2, 24),
    cars(2, 2, 48),
    cars(3, 47, 24),
    cars(6, 47, 48),
  ]
  Level {
    title: "Compacts Only",
    memo: "The east wing is through that air duct. No, you won't fit. Not as you are.",
    garage: Garage(blocks, [a, b]),
    entrance: at(22, 26),
    bay: bay_after([a, b], at(55, 40)),
    guide: :chart,
  }
}

fn parallel_parking() -> Level {
  a = Gate(:a, :turn_right, mouth(38, 12, :left, 8), at(52, 2))
  b = Gate(:b, :mirror, mouth(78, 36, :left, 8), at(38, 36))
  c = Gate(:c, :shrink, mouth(2, 36, :right, 16), at(78, 12))
  blocks = [
    wall(38, 2, 42, 48),
    wall(2, 24, 38, 26),
    wall(42, 22, 49, 28),
    wall(55, 22, 78, 28),
    cars(7, 2, 24),
    cars(4, 57, 22),
    cars(5, 12, 48),
    cars(7, 43, 48),
  ]
  Level {
    title: "Parallel Parking",
    memo: "Parallel to the wall, that is. Your thrusters are bolted on, so they'll turn when you do.",
    garage: Garage(blocks, [a, b, c]),
    entrance: at(12, 12),
    bay: bay_after([a, b, c], at(63, 14)),
    guide: :chart,
  }
}

fn order_of_business() -> Level {
  a = Gate(:a, :mirror, mouth(78, 11, :left, 8), at(78, 37))
  b = Gate(:b, :turn_right, mouth(2, 36, :right, 8), at(22, 48))
  c = Gate(:c, :grow, mouth(54, 48, :up, 8), at(54, 2))
  blocks = [
    wall(2, 22, 18, 24),
    wall(66, 24, 78, 26),
    wall(26, 32, 44, 34),
    cars(3, 2, 22),
    cars(2, 68, 24),
    cars(3, 28, 32),
    cars(3, 31, 48),
  ]
  Level {
    title: "Order of Business",
    memo: "Three gates, in any order you like. But a mirror and then a turn isn't a turn and then a mirror.",
    garage: Garage(blocks, [a, b, c]),
    entrance: at(12, 11),
    bay: bay_after([b, a.reversed(), c], at(35, 19)),
    guide: :chart,
  }
}

fn return_ticket() -> Level {
  a = Gate(:a, :shrink, mouth(2, 14, :right, 16), at(42, 14))
  b = Gate(:b, :mirror, mouth(78, 9, :left, 4), at(78, 29))
  blocks = [
    wall(42, 2, 48, 38),
    wall(42, 42, 58, 48),
    wall(48, 2, 58, 22),
    wall(52, 26, 58, 42),
    wall(66, 18, 78, 20),
    wall(66, 38, 78, 40),
    cars(8, 2, 48),
    cars(2, 67, 18),
    cars(2, 67, 38),
    cars(4, 58, 48),
  ]
  Level {
    title: "Return Ticket",
    memo: "A large bay, and the only mirror is a tiny one. Whatever you do to reach it, you can undo.",
    garage: Garage(blocks, [a, b]),
    entrance: at(22, 14),
    bay: bay_after([a, b.reversed(), a.reversed(), a.reversed()], at(15, 37)),
    guide: :chart,
  }
}

fn two_wrongs() -> Level {
  a = Gate(:a, :mirror, mouth(20, 24, :up, 8), at(64, 2))
  b = Gate(:b, :flip, mouth(38, 8, :left, 8), at(42, 8))
  c = Gate(:c, :flip, mouth(68, 24, :up, 8), at(66, 48))
  d = Gate(:d, :shrink, mouth(42, 36, :right, 16), at(38, 36))
  blocks = [
    wall(38, 2, 42, 14),
    wall(38, 22, 42, 48),
    wall(2, 24, 38, 26),
    wall(42, 24, 78, 26),
    cars(2, 3, 24),
    cars(2, 27, 24),
    cars(4, 42, 24),
    cars(7, 2, 48),
    cars(2, 50, 48),
  ]
  Level {
    title: "Two Wrongs",
    memo: "The only way down leaves you on your head. You could always arrive there already wrong.",
    garage: Garage(blocks, [a, b, c, d]),
    entrance: at(10, 10),
    bay: bay_after([a, b.reversed(), c, d], at(14, 39)),
    guide: :chart,
  }
}

fn low_clearance() -> Level {
  a = Gate(:a, :turn_right, mouth(78, 9, :left, 10), at(40, 2))
  b = Gate(:b, :mirror, mouth(46, 32, :up, 10), at(32, 18))
  c = Gate(:c, :shrink, mouth(14, 32, :up, 16), at(14, 34))
  d = Gate(:d, :turn_right, mouth(2, 43, :right, 8), at(30, 48))
  blocks = [
    wall(2, 16, 54, 18),
    wall(64, 16, 78, 18),
    wall(2, 32, 78, 34),
    wall(40, 34, 56, 40),
    cars(2, 68, 32),
    cars(8, 38, 48),
  ]
  Level {
    title: "Low Clearance",
    memo: "Oh good, you brought the big one. That shaft is ten meters wide, and you are nearly thirteen.",
    garage: Garage(blocks, [a, b, c, d]),
    entrance: at(14, 9),
    bay: bay_after([a, b, c, d], at(68, 41), arrival: Pose { bulk: :large }),
    guide: :chart,
  }
}

fn the_long_way_round() -> Level {
  a = Gate(:a, :turn_right, mouth(8, 24, :up, 8), at(52, 12))
  b = Gate(:b, :grow, mouth(38, 2, :down, 8), at(42, 48))
  c = Gate(:c, :mirror, mouth(28, 35, :right, 14), at(54, 12))
  d = Gate(:d, :shrink, mouth(78, 12, :left, 16), at(2, 36))
  e = Gate(:e, :shrink, mouth(18, 48, :up, 8), at(66, 26))
  blocks = [
    wall(26, 2, 28, 14),
    wall(26, 20, 28, 48),
    wall(52, 2, 54, 48),
    wall(2, 24, 16, 26),
    wall(24, 24, 78, 26),
    cars(4, 30, 24),
    cars(2, 2, 48),
    cars(4, 56, 48),
  ]
  Level {
    title: "The Long Way Round",
    memo: "The architect has been asked not to come back. Take your time.",
    garage: Garage(blocks, [a, b, c, d, e]),
    entrance: at(14, 9),
    bay: bay_after([a, b, c, d, e], at(70, 40)),
    guide: :chart,
  }
}
