// How the controls change the ship's velocity. The thrusters are bolted to the hull, so everything
// here is along the ship's own axes, and a gate mirrors or turns the controls with the ship.
import ./plane { Point }
import ./pose { Bulk }

pub const ticks_per_second = 120

// Thrusters take this many ticks to reach full power, so that a tap is only a nudge.
const warm_up_ticks = 40

pub type Axis = Int where -1 <= it <= 1
pub type Warmth = Int where 0 <= it <= warm_up_ticks

pub data Controls { x: Axis = 0, y: Axis = 0, is_braking: Bool = false }

pub fn Controls.is_thrusting(self) -> Bool { @x != 0 or @y != 0 }

pub fn warmed(warmth: Warmth, controls: Controls) -> Warmth {
  if controls.is_thrusting() { min(warmth + 1, warm_up_ticks) } else { 0 }
}

// A small ship takes more of its short steps, or it would crawl.
table full_thrust(bulk: Bulk) -> Int {
  :small  => 1_300
  :medium => 850
  :large  => 520
}

// Each tick takes away this fraction of the speed, and then `friction`, which finishes the job.
const coasting_drag = 80
const braking_drag = 10
const friction = 25

// In steps a second. No speed is clamped to this, since drag outweighs any thrust before then.
const top_speed = 120_000

pub fn is_flyable(velocity: Point) -> Bool {
  -top_speed <= velocity.x <= top_speed and -top_speed <= velocity.y <= top_speed
}

pub fn accelerate(velocity: Point, controls: Controls, bulk: Bulk, warmth: Warmth) -> Point {
  claim if is_flyable(velocity) { is_flyable(result) }
  claim obeys(velocity.x, controls.x, result.x) and obeys(velocity.y, controls.y, result.y)

  thrust = full_thrust(bulk) * (warm_up_ticks + 2 * warmth) / (3 * warm_up_ticks)
  Point {
    x: slowed(velocity.x, controls.is_braking) + controls.x * thrust,
    y: slowed(velocity.y, controls.is_braking) + controls.y * thrust,
  }
}

// Left alone, the ship slows. Thrust that isn't against its drift moves it that way on every tick,
// and thrust that is against it takes some of it away.
spec fn obeys(before: Int, control: Axis, after: Int) -> Bool {
  if control == 0 {
    return after == 0 or 0 < after < before or before < after < 0
  }

  if before * control >= 0 {
    after * control >= ticks_per_second
  } else {
    after * control > before * control
  }
}

fn slowed(speed: Int, is_braking: Bool) -> Int {
  // Left alone, a ship always comes to rest, and never swings back.
  claim if speed > 0 {
    0 <= result < speed
  } else if speed < 0 {
    speed < result <= 0
  } else {
    result == 0
  }

  rest = speed - if is_braking { speed / braking_drag } else { speed / coasting_drag }
  rest - rest.clamp(-friction, friction)
}
