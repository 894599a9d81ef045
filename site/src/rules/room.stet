// What it means for a ship to have room. Only claims use this. It's worked out speck by speck, and
// without the rectangles' own functions, so that a slip in those can't be in both.
import ./garage { Garage }
import ./gate { Gate, Mouth }
import ./plane { Rect, meter }
import ./ship { Ship }

// A speck is the smallest square that can be measured, and `x` and `y` are its top left corner.
pub spec fn has_speck(box: Rect, x: Int, y: Int) -> Bool {
  box.left <= x < box.right and box.top <= y < box.bottom
}

// The speck is within the outer walls, and in no wall or car.
pub spec fn is_air(garage: Garage, x: Int, y: Int) -> Bool {
  2 * meter <= x < 78 * meter
    and 2 * meter <= y < 48 * meter
    and every block in garage.blocks { not has_speck(block.area, x, y) }
}

pub spec fn is_all_air(garage: Garage, box: Rect) -> Bool {
  every x: Int {
    every y: Int {
      if has_speck(box, x, y) { is_air(garage, x, y) }
    }
  }
}

spec fn center(ship: Ship) -> (Int, Int) {
  match ship.pose.bulk {
    :small => (ship.at.x, ship.at.y)
    :medium => (2 * ship.at.x, 2 * ship.at.y)
    :large => (4 * ship.at.x, 4 * ship.at.y)
  }
}

// Half the ship's width and height on the screen. A small, upright one is 3.2 m by 2.2 m.
spec fn half_size(ship: Ship) -> (Int, Int) {
  (long, short) = match ship.pose.bulk {
    :small => (16_000, 11_000)
    :medium => (32_000, 22_000)
    :large => (64_000, 44_000)
  }

  if ship.pose.roof is :up | :down { (long, short) } else { (short, long) }
}

pub spec fn is_in_ship(ship: Ship, x: Int, y: Int) -> Bool {
  (across, down) = half_size(ship)
  -across <= x - center(ship).0 < across and -down <= y - center(ship).1 < down
}

spec fn is_in_front(mouth: Mouth, x: Int, y: Int) -> Bool {
  match mouth.facing {
    :up => y < mouth.at.y * meter
    :right => x >= mouth.at.x * meter
    :down => y >= mouth.at.y * meter
    :left => x < mouth.at.x * meter
  }
}

// How far the ship's center has yet to go to reach the mouth. It's negative once it's past.
pub spec fn distance_to_go(mouth: Mouth, ship: Ship) -> Int {
  match mouth.facing {
    :up => mouth.at.y * meter - center(ship).1
    :right => center(ship).0 - mouth.at.x * meter
    :down => center(ship).1 - mouth.at.y * meter
    :left => mouth.at.x * meter - center(ship).0
  }
}

pub spec fn is_between_posts(mouth: Mouth, ship: Ship) -> Bool {
  (across, down) = half_size(ship)
  farthest = if mouth.facing is :left | :right {
    (center(ship).1 - mouth.at.y * meter).abs() + down
  } else {
    (center(ship).0 - mouth.at.x * meter).abs() + across
  }

  2 * farthest <= mouth.width * meter
}

// The ship is between the mouth's posts, with its center in front, and its bumpers a meter out at
// most.
pub spec fn is_at_mouth(mouth: Mouth, ship: Ship) -> Bool {
  nose = if mouth.facing is :left | :right { half_size(ship).0 } else { half_size(ship).1 }
  is_between_posts(mouth, ship) and 0 <= distance_to_go(mouth, ship) <= nose + meter
}

// The ship is between the mouth's posts, with some of it in front and some behind.
pub spec fn is_astride(mouth: Mouth, ship: Ship) -> Bool {
  nose = if mouth.facing is :left | :right { half_size(ship).0 } else { half_size(ship).1 }
  is_between_posts(mouth, ship) and distance_to_go(mouth, ship).abs() < nose
}

// The gate isn't shut, and the ship's nose has gone in, but not its center.
pub spec fn is_partway_into(gate: Gate, ship: Ship) -> Bool {
  ship.pose.after(gate.change) is not none
    and is_astride(gate.entry, ship)
    and distance_to_go(gate.entry, ship) >= 0
}

// The speck is in the ship, and not in a part of it that has gone into a gate.
pub spec fn shows_at(garage: Garage, ship: Ship, x: Int, y: Int) -> Bool {
  is_in_ship(ship, x, y) and every gate in garage.gates {
    if is_partway_into(gate, ship) { is_in_front(gate.entry, x, y) }
  }
}

pub spec fn are_exclusive(a: Gate, b: Gate) -> Bool {
  every ship: Ship { not (is_partway_into(a, ship) and is_partway_into(b, ship)) }
}

pub spec fn is_wholly_in_air(garage: Garage, ship: Ship) -> Bool {
  every x: Int {
    every y: Int {
      if is_in_ship(ship, x, y) { is_air(garage, x, y) }
    }
  }
}

// All of the ship that shows in front of the mouth is in the air.
pub spec fn shows_in_air(garage: Garage, mouth: Mouth, ship: Ship) -> Bool {
  every x: Int {
    every y: Int {
      if is_in_ship(ship, x, y) and is_in_front(mouth, x, y) { is_air(garage, x, y) }
    }
  }
}

pub proof fn a_ship_in_one_mouth_is_in_both(gate: Gate, ship: Ship) {
  claim if gate.carry(ship) is some(twin) and is_astride(gate.entry, ship) {
    is_astride(gate.exit, twin)
  }
}

pub proof fn its_front_is_what_shows(garage: Garage, mouth: Mouth, ship: Ship) {
  require is_astride(mouth, ship)

  spec front = mouth.front_of(ship.bounds())
  claim front.left < front.right and front.top < front.bottom
  claim is_all_air(garage, front) == shows_in_air(garage, mouth, ship)
}
