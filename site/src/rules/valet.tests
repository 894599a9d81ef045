import ../helpers/rides { expect_valet_parks }
import ./bay { Bay }
import ./chart { Spot }
import ./garage { Garage, wall }
import ./gate { Gate, Mouth }
import ./level { Level }
import ./pose { Pose }

// A shrinking gate loops from the floor to the ceiling, and a duct leads to the bay.
fn duct_level(duct_height: Int) -> Level {
  gate = Gate(
    :a,
    :shrink,
    Mouth { at: Point { x: 20, y: 48 }, facing: :up, width: 16 },
    Point { x: 20, y: 2 },
  )
  Level {
    title: "",
    memo: "",
    garage: Garage([wall(38, 2, 44, 10), wall(38, 10 + duct_height, 44, 48)], [gate]),
    entrance: Point { x: 10, y: 25 },
    bay: Bay.along(Pose {}, [gate], Point { x: 60, y: 40 }) else panic("the gate is open"),
    guide: :chart,
  }
}

fn sizes_that_reach_the_bay(level: Level) -> List<Text> {
  start = Spot { pose: level.bay.arrival, at: level.entrance }
  chart.plans(level.garage, start, level.bay.center).map(plan => plan.pose.bulk.name)
}

test "the search finds each size that fits a corridor, by the fewest gates first" {
  expect sizes_that_reach_the_bay(duct_level(2)).is_empty()
  expect sizes_that_reach_the_bay(duct_level(4)) == ["small"]
  expect sizes_that_reach_the_bay(duct_level(6)) == ["medium", "small"]
  expect sizes_that_reach_the_bay(duct_level(10)) == ["medium", "large", "small"]
}

test "the valet threads a duct and parks without a scrape" {
  expect_valet_parks(duct_level(4), seconds: 120)
}
