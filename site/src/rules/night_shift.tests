import ./levels { expect_sound }

test "the first two hundred nights are sound" { expect_sound(level(each(1..=200))) }

type LateNight = Int where 200 < it <= 1_000_000

test "later nights are sound" (night: LateNight) { expect_sound(level(night)) }

test "a night is the same each time, and unlike the next" {
  expect level(7) == level(7)
  expect level(7).garage != level(8).garage
}
