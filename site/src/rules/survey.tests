import ../helpers/layouts {
  at, bays_of, two_rooms, with_divided_mouth, with_gap, with_offset_exit, with_overhang,
}
import ../helpers/random_layouts { random_layout }
import ./atlas { Atlas }
import ./layout { Layout, copy_of }
import ./levels { numbered }
import ./plane
import ./pose

fn offers(layout: Layout) -> List<Text> {
  bays_of(layout).map(bay => {
    fin = if bay.pose.is_mirrored { "mirrored" } else { "as built" }
    "{bay.pose.bulk.name} {fin} {bay.route.size}"
  })
}

test "Two Rooms offers three shapes" {
  expect offers(two_rooms()) == ["medium mirrored 1", "large as built 1", "small as built 3"]
}

test "a medium ship fits a gap of 5 m, and not one of 4 m" {
  expect offers(with_gap(27)) == [
    "small as built 1", "medium mirrored 1", "large as built 1", "small mirrored 2",
    "large mirrored 2",
  ]
  expect offers(with_gap(26)).has("large mirrored 6")
    and offers(with_gap(26)).has("medium as built 4")
}

test "a shape isn't offered if its paint would touch a wall, though the ship has room" {
  expect offers(Layout { ..two_rooms(), bay: at(60, 44) })
    == ["medium mirrored 1", "small as built 3"]
  expect offers(Layout { ..two_rooms(), bay: at(60, 43) })
    == ["medium mirrored 1", "small as built 3"]
  expect offers(Layout { ..two_rooms(), bay: at(60, 42) }).has("large as built 1")
}

test "a shape is offered if the ship can park, though not dead center" {
  expect offers(with_overhang()).has("large as built 1")
}

test "a ship can come out of a mouth anywhere between its posts" {
  top = each(26..38)
  expect offers(with_offset_exit(top)) == if 28 <= top <= 35 { ["large as built 1"] } else { [] }
}

test "a ship can use a mouth to get round a wall, without taking the gate" {
  // A medium ship is clear of the wall only once its center is in, so it has to go in and come
  // back.
  upright = bays_of(with_divided_mouth()).filter(bay => bay.pose == Pose {})
  expect upright.map(bay => bay.route.size) == [2]

  // A small ship goes only partway in, so its own shape needs no gate, and isn't offered.
  small = bays_of(Layout { ..with_divided_mouth(), arrival: :small })
  expect not small.is_empty() and not small.any(bay => bay.pose == Pose { bulk: :small })
}

test "a copy of one of the game's garages offers its own shape, with its own par" {
  set_time_limit(120s)
  level = numbered(each(0..208))
  own = bays_of(copy_of(level).layout).filter(bay => bay.pose == level.bay.pose)
  expect own.map(bay => bay.route.size) == [level.bay.route.size]
}

test "Order of Business offers every shape but the one that arrives" {
  expect bays_of(copy_of(numbered(3)).layout).size == 23
}

fn expect_the_models_offers(layout: Layout) {
  garage = Garage(layout.blocks(), layout.gates())
  map = Atlas(garage, [layout.entrance, layout.bay])
  var pars = Map<Pose, Int>()
  for region, par in map.distances_from(map.region_at(layout.entrance, layout.ship().pose)) {
    paint = Bay.along(region.pose, [], layout.bay) else panic("no gate is shut")
    if not pars.has(region.pose)
        and Part.all.all(part => garage.is_open(paint.slot(part)))
        and map.regions_round(layout.bay, region.pose).has(region) {
      pars[region.pose] = par
    }
  }

  pars.retain((_, par) => par > 0)
  found = bays_of(layout)
  expect Map.of(found, bay => (bay.pose, bay.route.size)) == pars and found.size == pars.size
}

test "the shapes and their pars are the model's, in layouts that were made to be awkward" {
  expect_the_models_offers(
    each(with_gap(26), with_gap(27), with_overhang(), with_offset_exit(30), with_divided_mouth())
  )
}

test "the shapes and their pars are the model's, in crowded layouts" (seed: u32) {
  set_time_limit(120s)
  expect_the_models_offers(random_layout(seed))
}

test "wherever a ship has room, its zone is the model's region" (seed: u32) {
  set_time_limit(120s)
  layout = random_layout(seed)
  garage = Garage(layout.blocks(), layout.gates())
  (map, survey) = (Atlas(garage, []), Survey(garage))
  for pose in footprints {
    var pairs = Set<(Int, Int)>()
    for center, region in map.regions[Ship.resting(pose, Point {}).bounds().bottom_right()] {
      ship = Ship { pose, at: Point { x: center.x / pose.bulk.step, y: center.y / pose.bulk.step } }
      zone = survey.zone_of(ship) else panic("a ship at {center.x}, {center.y} is in no zone")
      pairs.add((region, zone.number))
    }

    expect Set.of(pairs.keys().map(it => it.0)).size == pairs.size
    expect Set.of(pairs.keys().map(it => it.1)).size == pairs.size
  }
}

test "a ship whose center is right on a mouth's line has a way to the bay" {
  garage = Garage(two_rooms().blocks(), two_rooms().gates())
  route = route_to(garage, Ship.resting(Pose {}, at(38, 12)), bays_of(two_rooms())[0])
  expect route == some([two_rooms().gates()[0]].list())
}
