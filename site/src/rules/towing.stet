// Where a tow sets a ship down.
import ./floor { Floor }
import ./garage { Garage }
import ./gate { Mouth }
import ./plane { Point }
import ./pose { Pose }
import ./room { is_at_mouth }
import ./ship { Ship, bumpers }

// `entered` is the ship as it was going into the mouth. In a home-made garage, the spot that a tow
// aims for may be taken, or cut off by a wall. So this picks the nearest place that the ship could
// have flown to, and one that's wholly in the open if it can. At worst, that's where it was.
pub fn set_down(garage: Garage, mouth: Mouth, entered: Ship) -> Ship {
  claim result.pose == entered.pose and result.velocity == Point {}
  claim if garage.has_room_for(entered) { garage.has_room_for(result) }
  claim if is_at_mouth(mouth, entered) { is_at_mouth(mouth, result) }

  pose = entered.pose
  aim = in_front(mouth, pose, reach(mouth, pose), 0)
  floor = Floor(garage, pose)
  zone = floor.zone_of(entered)
  places_before(mouth, pose)
      .filter(ship => garage.has_room_for(ship) and floor.zone_of(ship) == zone)
      .min_by(ship => (not garage.is_open(ship.bounds()), squared_length(ship.at.minus(aim.at))))
    else Ship { pose, at: entered.at }
}

fn squared_length(offset: Point) -> Int { offset.x * offset.x + offset.y * offset.y }

// Half of a ship's length toward a mouth, and half of its breadth, in its own steps.
fn nose_and_side(mouth: Mouth, pose: Pose) -> (Int, Int) {
  if mouth.facing.is_sideways() == pose.roof.is_sideways() {
    (bumpers.bottom, bumpers.right)
  } else {
    (bumpers.right, bumpers.bottom)
  }
}

// How far out a ship's center is when its bumpers are a meter from the mouth.
fn reach(mouth: Mouth, pose: Pose) -> Int {
  nose_and_side(mouth, pose).0 + pose.bulk.steps_per_meter
}

// A ship at rest, so many of its steps out from the middle of the mouth, and to one side.
fn in_front(mouth: Mouth, pose: Pose, out: Int, aside: Int) -> Ship {
  middle = Ship.resting(pose, mouth.at).at
  Ship { pose, at: middle.plus(mouth.facing.by(out)).plus(mouth.facing.along().by(aside)) }
}

// Every quarter of a meter from the spot that's aimed for, out to each post and in to the mouth.
fn places_before(mouth: Mouth, pose: Pose) -> List<Ship> {
  claim every ship in result {
    ship.pose == pose and ship.velocity == Point {} and is_at_mouth(mouth, ship)
  }

  quarter = pose.bulk.steps_per_meter / 4
  slack = 2 * mouth.width * quarter - nose_and_side(mouth, pose).1
  var places = List<Ship>()
  for out in reach(mouth, pose) % quarter..=reach(mouth, pose) by quarter {
    for aside in slack % quarter - slack..=slack by quarter {
      places.push(in_front(mouth, pose, out, aside))
    }
  }

  places
}
