import ./flight { Flight }
import ./levels { day_shift }
import ./plane { Direction, Point }
import ./thrusters { Controls }
import ./visit { settling_ticks }

test "going back through gates strikes them out, from the latest to the earliest" {
  [a, b] = day_shift[0].bay.route else panic("the first route has two gates")
  expect undone([]).is_empty()
  expect undone([a, b, b.reversed()]) == [false, true, true]
  expect undone([a, b, b.reversed(), a.reversed(), a]) == [true, true, true, true, false]
  expect undone([a, b, a.reversed()]) == [false, false, false]
  expect undone([a, a]) == [false, false]
}

fn undone(gates: [Gate]) -> List<Bool> { lines(gates).map(line => line.is_undone) }

type Way = Int where 0 <= it < 4

test "the gates struck out are those that cancel, a neighboring pair at a time" (ways: List<Way>) {
  gates = ways.map(way => day_shift[0].garage.gates[way])
  var left = List.filled_by(gates.size, index => index)
  var at = 1
  while at < left.size {
    if gates[left[at]].entry == gates[left[at - 1]].exit {
      left.remove_range(at - 1, at + 1)
      at = 1
    } else {
      at += 1
    }
  }

  expect undone(gates) == List.filled_by(gates.size, index => not left.has(index))
}

expect [199, 0, -1].map(centimeters) == [1, 0, -1]

// The first garage's bay leaves 2,500 of the ship's steps on each side.
fn is_centered(offset: Point) -> Bool {
  level = day_shift[0]
  var visit = Visit(Flight(level.garage, level.bay.model().moved(offset)), level.bay)
  for _ in 0..settling_ticks { visit.tick(Controls {}) }
  expect visit.is_parked()
  has_earned(visit, :centered)
}

test "a ship is well centered while half the margin is left on every side" {
  way = each(Direction.all)
  expect is_centered(way.by(1_250)) and not is_centered(way.by(1_251))
}
