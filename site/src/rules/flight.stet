// A ship's flight through a garage, a tick at a time.
import ./garage { Garage }
import ./gate { Gate }
import ./plane { Point, meter }
import ./pose { Pose }
import ./ship { Ship }
import ./thrusters { Controls, Warmth, ticks_per_second, warm_up_ticks }

// A slower touch than this, in meters a second, leaves no mark.
const scraping_speed = 3

// The pose that a sequence of gates leaves, or none if one of them would be shut.
pub fn pose_after(arrival: Pose, gates: [Gate]) -> Pose? {
  last = gates.last() else return arrival
  (try pose_after(arrival, gates[..gates.size - 1])).after(last.change)
}

pub type Flight {
  pub readonly garage: Garage,
  pub readonly arrival: Pose,
  pub readonly ship: Ship,
  pub readonly gates_taken: List<Gate> = [],
  pub readonly scrapes: Int = 0,
  warmth: Warmth = 0,
}
  claim @garage.has_room_for(@ship)
  // Nothing but the gates on its ticket has changed the ship.
  claim pose_after(@arrival, @gates_taken) == some(@ship.pose)
  claim every gate in @gates_taken { @garage.gates.has(gate) }

pub fn Flight.new(garage: Garage, ship: Ship) -> Flight {
  if not garage.has_room_for(ship) { panic("there's no room where the ship comes in") }
  Flight { garage, arrival: ship.pose, ship }
}

pub fn Flight.tick(edit self, controls: Controls) {
  @warmth = if controls.is_thrusting() { min(@warmth + 1, warm_up_ticks) } else { 0 }
  velocity = thrusters.accelerate(@ship.velocity, controls, @ship.pose.bulk, @warmth)

  // The axes move one after the other, so that the ship slides along a wall.
  x = @glide(Point { x: 1 }, velocity.x)
  y = @glide(Point { y: 1 }, velocity.y)
  @ship.velocity = Point { x, y }
}

// Moves along one of the ship's axes for a tick, and returns the speed that it's left with.
fn Flight.glide(edit self, axis: Point, speed: Int) -> Int {
  if @try_move(axis.times(speed / ticks_per_second)) { return speed }
  if speed.abs() * @ship.pose.bulk.step > scraping_speed * meter { @scrapes += 1 }
  -speed / 4
}

// The ship takes a gate at the moment that its center goes in.
fn Flight.try_move(edit self, steps: Point) -> Bool {
  claim if not result { identical(self, old self) }

  moved = @ship.moved(steps)
  if @garage.doorway(@ship) is some(gate) and gate.entry.distance_to(moved.center()) < 0 {
    carried = gate.carry(moved) else return false
    if not @garage.has_room_for(carried) { return false }
    @gates_taken.push(gate)
    @ship = carried
    return true
  }

  if not @garage.has_room_for(moved) { return false }
  @ship = moved
  true
}
