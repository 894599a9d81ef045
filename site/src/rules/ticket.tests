import ./levels { day_shift }

test "going back through gates strikes them out, from the latest to the earliest" {
  [a, b] = day_shift[0].bay.route else panic("the first route has two gates")
  expect undone([]).is_empty()
  expect undone([a, b, b.reversed()]) == [false, true, true]
  expect undone([a, b, b.reversed(), a.reversed(), a]) == [true, true, true, true, false]
  expect undone([a, b, a.reversed()]) == [false, false, false]
  expect undone([a, a]) == [false, false]
}

fn undone(gates: [Gate]) -> List<Bool> { lines(gates).map(line => line.is_undone) }

expect [199, 0, -1].map(centimeters) == [1, 0, -1]
