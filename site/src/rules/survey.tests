import random { Rng }
import ./atlas { Atlas }
import ./fault
import ./gate { Letter, Mouth }
import ./layout { Layout, Obstacle, Pair, at, copy_of, is_allowed, pair, two_rooms, wall_at }
import ./levels { numbered }
import ./plane { Direction, meter, opposite }
import ./pose { Bulk, Change }

pub fn bays_of(layout: Layout) -> List<Bay> {
  expect fault.in_structure(layout).is_empty()
  bays(Garage(layout.blocks(), layout.gates()), layout.ship(), layout.bay)
}

fn offers(layout: Layout) -> List<Text> {
  bays_of(layout).map(bay => {
    fin = if bay.pose.is_mirrored { "mirrored" } else { "as built" }
    "{bay.pose.bulk.name} {fin} {bay.route.size}"
  })
}

pub fn with_gap(lower_wall: Int) -> Layout {
  Layout { ..two_rooms(), obstacles: [wall_at(38, 2, 42, 22), wall_at(38, lower_wall, 42, 48)] }
}

test "Two Rooms offers three shapes" {
  expect offers(two_rooms()) == ["medium mirrored 1", "large as built 1", "small as built 3"]
}

test "a medium ship fits a gap of 5 m, and not one of 4 m" {
  expect offers(with_gap(27)) == [
    "small as built 1", "medium mirrored 1", "large as built 1", "small mirrored 2",
    "large mirrored 2",
  ]
  expect offers(with_gap(26)).has("large mirrored 6")
    and offers(with_gap(26)).has("medium as built 4")
}

test "a shape isn't offered if its paint would touch a wall, though the ship has room" {
  expect offers(Layout { ..two_rooms(), bay: at(60, 44) })
    == ["medium mirrored 1", "small as built 3"]
  expect offers(Layout { ..two_rooms(), bay: at(60, 43) })
    == ["medium mirrored 1", "small as built 3"]
  expect offers(Layout { ..two_rooms(), bay: at(60, 42) }).has("large as built 1")
}

// The wall is clear of a large ship's paint, but 40 cm inside the bumpers of one that's centered.
pub fn with_overhang() -> Layout {
  Layout { ..two_rooms(), obstacles: [wall_at(38, 2, 42, 48), wall_at(58, 18, 70, 21)] }
}

test "a shape is offered if the ship can park, though not dead center" {
  expect offers(with_overhang()).has("large as built 1")
}

// The only way to the bay is through B. Ahead of its twin there's just a 9 m gap, which is off
// center.
pub fn with_offset_exit(gap_top: Int) -> Layout {
  Layout {
    ..two_rooms(),
    obstacles: [
      wall_at(38, 2, 42, 48),
      wall_at(45, 2, 47, gap_top),
      wall_at(45, gap_top + 9, 47, 48),
    ],
    pairs: [two_rooms().pairs[1]],
  }
}

test "a ship can come out of a mouth anywhere between its posts" {
  top = each(26..38)
  expect offers(with_offset_exit(top)) == if 28 <= top <= 35 { ["large as built 1"] } else { [] }
}

// A wall divides the garage, apart from the 3 m in front of a mouth.
pub fn with_divided_mouth() -> Layout {
  Layout {
    ..two_rooms(),
    obstacles: [wall_at(2, 25, 75, 26)],
    pairs: [pair(:a, :turn_right, at(78, 25), :left, 16, at(20, 2))],
    bay: at(40, 38),
  }
}

test "a ship can use a mouth to get round a wall, without taking the gate" {
  // A medium ship is clear of the wall only once its center is in, so it has to go in and come
  // back.
  upright = bays_of(with_divided_mouth()).filter(bay => bay.pose == Pose {})
  expect upright.map(bay => bay.route.size) == [2]

  // A small ship goes only partway in, so its own shape needs no gate, and isn't offered.
  small = bays_of(Layout { ..with_divided_mouth(), arrival: :small })
  expect not small.is_empty() and not small.any(bay => bay.pose == Pose { bulk: :small })
}

test "a copy of one of the game's garages offers its own shape, with its own par" {
  set_time_limit(120s)
  level = numbered(each(0..208))
  own = bays_of(copy_of(level).layout).filter(bay => bay.pose == level.bay.pose)
  expect own.map(bay => bay.route.size) == [level.bay.route.size]
}

test "Order of Business offers every shape but the one that arrives" {
  expect bays_of(copy_of(numbered(3)).layout).size == 23
}

fn between(edit rng: Rng, low: Int, high: Int) -> Int { low + rng.below(high - low + 1) }

fn random_place(edit rng: Rng) -> Point { at(between(edit rng, 2, 78), between(edit rng, 2, 48)) }

// A wall that's near a place, or runs from there to an outer wall.
fn random_wall(edit rng: Rng, near: Point) -> Obstacle {
  left = (near.x + between(edit rng, -12, 10)).clamp(2, 76)
  top = (near.y + between(edit rng, -12, 10)).clamp(2, 46)
  (right, bottom) = (left + between(edit rng, 1, 2), top + between(edit rng, 1, 2))
  match rng.below(6) {
    0 => wall_at(2, top, right, bottom)
    1 => wall_at(left, 2, right, bottom)
    2 => wall_at(left, top, 78, bottom)
    3 => wall_at(left, top, right, 48)
    else => wall_at(left, top, right, bottom)
  }
}

// A place on an outer wall, on the one that divides Two Rooms, or out in the open.
fn random_mouth(edit rng: Rng, facing: Direction) -> Point {
  (place, is_outer) = (random_place(edit rng), rng.chance(0.5))
  if rng.chance(0.3) {
    return at(between(edit rng, 12, 68), between(edit rng, 12, 38))
  }

  match facing {
    :left => at(if is_outer { 78 } else { 38 }, place.y)
    :right => at(if is_outer { 2 } else { 42 }, place.y)
    :up => at(place.x, 48)
    :down => at(place.x, 2)
  }
}

// The least wall that a mouth needs, unless it's in an outer one.
fn backing(mouth: Mouth) -> Obstacle? {
  area = mouth.strip(-1)
  Obstacle.between(
    :concrete,
    area.left / meter,
    area.top / meter,
    area.right / meter,
    area.bottom / meter,
  )
}

// A layout with no faults in its structure, and with walls crowded round its mouths and its bay.
pub fn random_layout(seed: Int) -> Layout {
  var rng = random.new(seed)
  var layout = Layout { ..two_rooms(), pairs: [], arrival: Bulk.all[rng.below(3)] }
  layout.bay = at(between(edit rng, 50, 70), between(edit rng, 10, 40))
  count = between(edit rng, 2, 5)
  while layout.pairs.size < count {
    (change, facing, width) =
      (Change.all[rng.below(6)], Direction.all[rng.below(4)], between(edit rng, 4, 16))
    if not is_allowed(change, width) { continue }
    first = random_mouth(edit rng, facing)
    twin = random_mouth(edit rng, change.redirect(opposite(facing)))
    added = pair(Letter.all[layout.pairs.size], change, first, facing, width, twin)
    tried = Layout {
      ..layout,
      pairs: layout.pairs + [added],
      obstacles: layout.obstacles + [added.gate().entry, added.gate().exit].filter_map(backing),
    }

    if fault.in_structure(tried).is_empty() { layout = tried }
  }

  for _ in 0..between(edit rng, 4, 24) {
    places = layout.ways().map(gate => gate.entry.at) + [layout.bay]
    layout.obstacles.push(random_wall(edit rng, places[rng.below(places.size)]))
    if not fault.in_structure(layout).is_empty() { _ = layout.obstacles.pop() }
  }

  layout
}

fn expect_the_models_offers(layout: Layout) {
  garage = Garage(layout.blocks(), layout.gates())
  map = Atlas(garage, [layout.entrance, layout.bay])
  var pars = Map<Pose, Int>()
  for region, par in map.distances_from(map.region_at(layout.entrance, layout.ship().pose)) {
    paint = Bay.along(region.pose, [], layout.bay) else panic("no gate is shut")
    if not pars.has(region.pose)
        and Part.all.all(part => garage.is_open(paint.slot(part)))
        and map.regions_round(layout.bay, region.pose).has(region) {
      pars[region.pose] = par
    }
  }

  pars.retain((_, par) => par > 0)
  found = bays_of(layout)
  expect Map.of(found, bay => (bay.pose, bay.route.size)) == pars and found.size == pars.size
}

test "the shapes and their pars are the model's, in layouts that were made to be awkward" {
  expect_the_models_offers(
    each(with_gap(26), with_gap(27), with_overhang(), with_offset_exit(30), with_divided_mouth())
  )
}

test "the shapes and their pars are the model's, in crowded layouts" (seed: u32) {
  set_time_limit(120s)
  expect_the_models_offers(random_layout(seed))
}

test "wherever a ship has room, its zone is the model's region" (seed: u32) {
  set_time_limit(120s)
  layout = random_layout(seed)
  garage = Garage(layout.blocks(), layout.gates())
  (map, survey) = (Atlas(garage, []), Survey(garage))
  for pose in footprints {
    var pairs = Set<(Int, Int)>()
    for center, region in map.regions[Ship.resting(pose, Point {}).bounds().bottom_right()] {
      ship = Ship { pose, at: Point { x: center.x / pose.bulk.step, y: center.y / pose.bulk.step } }
      zone = survey.zone_of(ship) else panic("a ship at {center.x}, {center.y} is in no zone")
      pairs.add((region, zone.number))
    }

    expect Set.of(pairs.keys().map(it => it.0)).size == pairs.size
    expect Set.of(pairs.keys().map(it => it.1)).size == pairs.size
  }
}

test "a ship whose center is right on a mouth's line has a way to the bay" {
  garage = Garage(two_rooms().blocks(), two_rooms().gates())
  route = route_to(garage, Ship.resting(Pose {}, at(38, 12)), bays_of(two_rooms())[0])
  expect route == some([two_rooms().gates()[0]].list())
}
