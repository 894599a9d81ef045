// What the parking ticket records about a visit.
import json { Json }
import ./bay { margin }
import ./flight
import ./gate { Gate }
import ./ship { Ship }
import ./visit { Visit, is_nearly_still }

pub data Line { gate: Gate, is_undone: Bool }

// Lists the gates in order, and marks each pair in which one was undone by going back through it.
pub fn lines(gates: [Gate]) -> List<Line> {
  claim result.size == gates.size
  claim every i in 0..gates.size { result[i].gate == gates[i] }

  // The latest line that isn't struck out is the gate that a tow takes back.
  claim if flight.standing(gates).last() is some(latest) {
    any i in 0..gates.size {
      gates[i] == latest
        and not result[i].is_undone
        and every j in i + 1..gates.size { result[j].is_undone }
    }
  } else {
    every line in result { line.is_undone }
  }

  var listed = List<Line>(), standing = List<Int>()
  for index, gate in gates {
    invariant listed.size == index and every i in 0..index { listed[i].gate == gates[i] }
    invariant every k in 0..standing.size {
      0 <= standing[k] < index
        and not listed[standing[k]].is_undone
        and every m in 0..k { standing[m] < standing[k] }
    }

    invariant every i in 0..index { listed[i].is_undone or standing.has(i) }
    invariant standing.size == flight.standing(gates[..index]).size
    invariant every k in 0..standing.size {
      gates[standing[k]] == flight.standing(gates[..index])[k]
    }

    listed.push(Line { gate, is_undone: false })
    if standing.last() is some(latest) and gates[latest] == gate.reversed() {
      listed[latest].is_undone = true
      listed[index].is_undone = true
      _ = standing.pop()
    } else {
      standing.push(index)
    }
  }

  listed
}

// This rounds down, so that a ship that sticks out by a hair isn't shown as fitting.
pub fn centimeters(length: Int) -> Int {
  claim result * 100 <= length < result * 100 + 100

  length.floor_div(100)
}

// The ship's speed in tenths of a meter a second. It's never understated, so a ship that's shown as
// within a limit really is.
pub fn speed_in_tenths(ship: Ship) -> Int {
  claim is_no_faster_than(ship, result) and not is_no_faster_than(ship, result - 1)
  claim (result <= 5) == is_nearly_still(ship)

  squared = ship.velocity.x * ship.velocity.x + ship.velocity.y * ship.velocity.y
  if squared == 0 { return 0 }
  (squared - 1).isqrt() / (ship.pose.bulk.steps_per_meter / 10) + 1
}

spec fn is_no_faster_than(ship: Ship, tenths: Int) -> Bool {
  limit = tenths * (ship.pose.bulk.steps_per_meter / 10)
  tenths >= 0
    and ship.velocity.x * ship.velocity.x + ship.velocity.y * ship.velocity.y <= limit * limit
}

pub type Stamp = direct | spotless | centered
pub Stamp is Json

// What the regulations ask for. To be centered is to be within half the margin of the bay's middle.
spec fn meets_regulation(visit: Visit, stamp: Stamp) -> Bool {
  steps_per_meter = visit.bay.pose.bulk.steps_per_meter
  match stamp {
    :direct => visit.flight.gates_taken.size <= visit.bay.route.size
    :spotless => visit.flight.scrapes == 0
    :centered => 2 * (visit.flight.ship.at.x - visit.bay.center.x * steps_per_meter).abs() <= margin
      and 2 * (visit.flight.ship.at.y - visit.bay.center.y * steps_per_meter).abs() <= margin
  }
}

pub fn has_earned(visit: Visit, stamp: Stamp) -> Bool {
  claim if result { visit.is_parked() }
  claim if visit.is_parked() { result == meets_regulation(visit, stamp) }

  if not visit.is_parked() { return false }
  ship = visit.flight.ship
  match stamp {
    :direct => visit.flight.gates_taken.size <= visit.bay.route.size
    :spotless => visit.flight.scrapes == 0
    :centered => visit.bay.clearance(ship).least() >= margin / 2 * ship.pose.bulk.step
  }
}
