import ../helpers/layouts { at, pair, two_rooms, two_rooms_with, wall_at, with_short_approach }
import ../helpers/random_layouts { random_layout }
import ./atlas { Atlas }
import ./fault
import ./gate
import ./layout { Layout }
import ./levels { numbered }
import ./plane { meter }
import ./pose { Bulk, footprints }

const centimeter = meter / 100

// Where a ship is set down, if it went into gate A's first mouth at this place. Both places are in
// centimeters.
fn landing(layout: Layout, bulk: Bulk, x: Int, y: Int) -> (Int, Int) {
  expect fault.in_structure(layout).is_empty()
  garage = Garage(layout.blocks(), layout.gates())
  entered = Ship {
    pose: Pose { bulk },
    at: Point { x, y }.times(centimeter / bulk.step),
    velocity: Point { x: 9_000, y: -500 },
  }

  expect garage.has_room_for(entered) and garage.doorway(entered) == some(garage.gates[0])
  ship = set_down(garage, garage.gates[0].entry, entered)
  expect ship.pose == entered.pose and ship.velocity == Point {} and garage.has_room_for(ship)
  (ship.center().x / centimeter, ship.center().y / centimeter)
}

test "a ship that went in off center is set down centered, a meter from the mouth" {
  expect landing(two_rooms(), :medium, 3_799, 1_370) == (3_380, 1_200)
  expect landing(two_rooms(), :small, 3_800, 910) == (3_540, 1_200)
}

test "with a wall in the way, the ship is set down nearer the mouth" {
  expect landing(with_short_approach(), :medium, 3_800, 1_300) == (3_430, 1_200)
}

test "a ship is set down to one side, rather than partway into the mouth" {
  expect landing(two_rooms_with([wall_at(34, 2, 35, 11)]), :medium, 3_800, 1_350) == (3_380, 1_325)
}

test "a ship isn't set down with its tail in the mouth behind it" {
  opposite = pair(:b, :mirror, at(31, 12), :right, 8, at(2, 25))
  layout = two_rooms_with([wall_at(30, 8, 31, 16)], pairs: [two_rooms().pairs[0], opposite])
  expect landing(layout, :medium, 3_800, 1_200) == (3_430, 1_200)
}

test "a ship with no room to come right out is left partway in" {
  expect landing(two_rooms_with([wall_at(33, 2, 34, 20)]), :medium, 3_800, 1_200) == (3_730, 1_200)
}

// The aim is in the open, but in a sealed room. A ship that's against the lower post can't back
// out, and a wall beyond the gate keeps it from shifting to the middle.
test "a ship isn't set down in a place that it couldn't have flown to" {
  layout = two_rooms_with(
    [
      wall_at(25, 2, 26, 16), wall_at(25, 15, 34, 16), wall_at(25, 16, 35, 20),
      wall_at(45, 28, 46, 35),
    ],
    pairs: [pair(:a, :grow, at(38, 12), :left, 8, at(42, 36))],
  )
  aim = Ship { at: Point { x: 169_000, y: 60_000 } }
  expect layout.shell().is_open(aim.bounds())
  expect landing(layout, :medium, 3_800, 1_375) == (3_730, 1_375)
}

// The spot that's centered on the mouth, with a meter between that and the bumpers.
fn is_lined_up(mouth: Mouth, ship: Ship) -> Bool {
  (box, middle) = (ship.bounds(), mouth.center())
  match mouth.facing {
    :up => box.bottom == middle.y - meter and box.left + box.right == 2 * middle.x
    :right => box.left == middle.x + meter and box.top + box.bottom == 2 * middle.y
    :down => box.top == middle.y + meter and box.left + box.right == 2 * middle.x
    :left => box.right == middle.x - meter and box.top + box.bottom == 2 * middle.y
  }
}

test "in the game's own garages, every ship that fits a mouth is set down just where it's aimed" {
  set_time_limit(120s)
  garage = numbered(each(0..208)).garage
  for gate in garage.gates {
    for pose in footprints.filter(it => gate.admits(it)) {
      expect is_lined_up(
        gate.entry,
        set_down(garage, gate.entry, Ship.resting(pose, gate.entry.at)),
      )
    }
  }
}

test "in crowded layouts, a ship is set down in the model's region for where it went in" (
  seed: u32,
) {
  set_time_limit(120s)
  layout = random_layout(seed)
  garage = Garage(layout.blocks(), layout.gates())
  map = Atlas(garage, [])
  for gate in garage.gates {
    for pose in footprints {
      for entered in map.ships_going_into(gate, pose) {
        ship = set_down(garage, gate.entry, entered)
        expect map.region_of(ship) == map.region_of(entered)
      }
    }
  }
}
