import ./atlas { Atlas }
import ./home_stretch { HomeStretch }
import ./level { Level }
import ./levels { numbered }
import ./thrusters { ticks_per_second }
import ./valet { Valet }
import ./visit { Visit }

test "by day and on the first two hundred nights, every hint is on a shortest way" {
  set_time_limit(120s)
  expect_shortest_hints(numbered(each(0..208)))
}

type LateLevel = Int where 208 <= it <= 1_000_000

test "on later nights, every hint is on a shortest way" (number: LateLevel) {
  set_time_limit(120s)
  expect_shortest_hints(numbered(number))
}

// Asks at the entrance, and after every gate that a ship can reach, in every pose that it can have.
fn expect_shortest_hints(level: Level) {
  map = Atlas(level.garage, [level.entrance, level.bay.center])
  start = map.region_at(level.entrance, level.bay.arrival)
  reached = map.distances_from(start)
  to_go = map.distances_to(map.region_at(level.bay.center, level.bay.pose))

  // Par can't be beaten, and no wrong turn cuts a ship off from its bay.
  expect to_go[start] == level.bay.route.size
  expect reached.all((region, _) => to_go.has(region))

  var hints = [(start, level.hint(level.begin().flight))].list()
  home_stretch = HomeStretch(level.garage, level.bay)
  for link in map.links.filter(it => reached.has(it.from)) {
    hints.push((link.to, hint_after(level.garage, level.bay, link.gate, link.to.pose)))

    // The attendant's remark doesn't come from the chart, and has to agree with it.
    if link.to.pose == level.bay.pose {
      out = Spot.in_front_of(link.gate.exit, link.to.pose)
      expect home_stretch.has(Ship.resting(out.pose, out.at)) == (to_go[link.to] == 0)
    }
  }

  for (here, hint) in hints {
    nearer = map.links.filter(link => link.from == here and to_go[link.to] < to_go[here])
    match hint {
      :go_to_bay => expect to_go[here] == 0
      :take_gate(gate) => expect nearer.any(link => link.gate == gate)
    }
  }
}

type LevelNumber = Int where 0 <= it < 16
type Turns = List<u8> where it.size <= 6

test "after any wrong turns, following the hints parks by the fewest gates" (
  number: LevelNumber,
  turns: Turns,
) {
  set_time_limit(120s)
  level = numbered(number)
  map = Atlas(level.garage, [level.entrance, level.bay.center])
  var visit = level.begin(), here = map.region_at(level.entrance, level.bay.arrival)
  for turn in turns {
    ways = map.links.filter(link => link.from == here)
    way = ways[Int(turn) % ways.size]
    follow(level, edit visit, :take_gate(way.gate))
    here = way.to
  }

  to_go = map.distances_to(map.region_at(level.bay.center, level.bay.pose))[here]
  for _ in 0..=to_go { follow(level, edit visit, level.hint(visit.flight)) }
  expect visit.is_parked() and visit.flight.gates_taken.size == turns.size + to_go
}

// Has the valet make one move with the real thrusters, and take no other gate on the way.
fn follow(level: Level, edit visit: Visit, move: Hint) {
  before = copy visit.flight.gates_taken
  var driver = Valet(plan_for(level, visit.flight, move).legs(level.garage), :brisk)
  for _ in 0..60 * ticks_per_second {
    if visit.is_parked() or visit.flight.gates_taken.size > before.size { break }

    // The valet counts gates from the start of its plan, so it's shown a flight that has none.
    visit.tick(driver.steer(Flight(level.garage, visit.flight.ship)))
  }

  if move is :take_gate(gate) { expect visit.flight.gates_taken == before + [gate] }
}

fn plan_for(level: Level, flight: Flight, move: Hint) -> Plan {
  pose = flight.ship.pose
  start = flight.gates_taken.last().map(gate => Spot.in_front_of(gate.exit, pose))
    else Spot { pose, at: level.entrance }
  :take_gate(gate) = move else {
    return plan_to_bay(level.garage, start, level.bay) else panic("there's no way to the bay")
  }

  var plan = plan_to(level.garage, start, Spot.in_front_of(gate.entry, pose))
    else panic("there's no way to the gate")
  changed = pose.after(gate.change) else panic("the gate is shut")
  plan.stops.push(Stop { spot: Spot.in_front_of(gate.exit, changed), gate })
  plan
}
