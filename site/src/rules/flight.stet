// A ship's flight through a garage, a tick at a time.
import ./garage { Garage }
import ./gate { Gate }
import ./motion { Move, attempt, is_short }
import ./plane { Direction, Point, meter }
import ./pose { Pose }
import ./room { is_at_mouth }
import ./ship { Ship }
import ./thrusters { Controls, Warmth, accelerate, is_flyable, ticks_per_second, warmed }
import ./towing

// A slower touch than this, in meters a second, leaves no mark.
const scraping_speed = 3

// The pose that a sequence of gates leaves, or none if one of them would be shut.
pub fn pose_after(arrival: Pose, gates: [Gate]) -> Pose? {
  last = gates.last() else return arrival
  (try pose_after(arrival, gates[..gates.size - 1])).after(last.change)
}

// The gates that haven't been undone. Going back through the latest of them undoes it.
pub spec fn standing(gates: [Gate]) -> [Gate] {
  last = gates.last() else return []
  earlier = standing(gates[..gates.size - 1])
  if earlier.last() == some(last.reversed()) {
    earlier[..earlier.size - 1]
  } else {
    earlier + [last]
  }
}

// A gate that was taken, and the ship as it was just before.
data Passage { gate: Gate, entered: Ship }

// Each passage began in the pose that the one before it left, and the last of them left this one.
spec fn lead_to(passages: [Passage], arrival: Pose, pose: Pose) -> Bool {
  last = passages.last() else return pose == arrival
  last.entered.pose.after(last.gate.change) == some(pose)
    and lead_to(passages[..passages.size - 1], arrival, last.entered.pose)
}

pub type Flight {
  pub readonly garage: Garage,
  pub readonly arrival: Pose,
  pub readonly ship: Ship,
  pub readonly gates_taken: List<Gate> = [],
  pub readonly scrapes: Int = 0,
  warmth: Warmth = 0,
  passages: List<Passage> = [],
}
  claim @garage.has_room_for(@ship)
  // Nothing but the gates on its ticket has changed the ship.
  claim pose_after(@arrival, @gates_taken) == some(@ship.pose)
  claim every gate in @gates_taken { @garage.gates.has(gate) }
  claim is_flyable(@ship.velocity)
  // There's a way back through each gate that hasn't been undone.
  claim @passages.map(it => it.gate) == standing(@gates_taken)
  claim lead_to(@passages, @arrival, @ship.pose)
  claim every it in @passages {
    @garage.gates.has(it.gate)
      and @garage.has_room_for(it.entered)
      and is_at_mouth(it.gate.entry, it.entered)
  }

pub fn Flight.new(garage: Garage, ship: Ship) -> Flight {
  claim result == Flight { garage, arrival: ship.pose, ship, gates_taken: [], scrapes: 0 }

  if not is_flyable(ship.velocity) { panic("the ship comes in faster than it can fly") }
  if not garage.has_room_for(ship) { panic("there's no room where the ship comes in") }
  Flight { garage, arrival: ship.pose, ship }
}

pub fn Flight.tick(edit self, controls: Controls) {
  // The thrusters act, and the ship makes one short move along each axis. Nothing else in a tick
  // moves it, or puts a gate on its ticket.
  spec warmth = warmed(old @warmth, controls)
  spec pushed = accelerate(old @ship.velocity, controls, old @ship.pose.bulk, warmth)
  spec across = Point { x: pushed.x / ticks_per_second }
  spec down = Point { y: pushed.y / ticks_per_second }
  spec first = attempt(old @garage, old @ship, across)
  spec second = attempt(old @garage, first.ship, down)
  claim identical(@garage, old @garage) and @arrival == old @arrival
  claim @ship.at == second.ship.at and @ship.pose == second.ship.pose
  claim @gates_taken == listed(listed(old @gates_taken, first), second)
  claim @ship.velocity.x == speed_after(first, pushed.x)
  claim @ship.velocity.y == speed_after(second, pushed.y)
  claim @scrapes == old @scrapes + scrapes_from(first, pushed.x) + scrapes_from(second, pushed.y)

  @warmth = warmed(@warmth, controls)
  velocity = accelerate(@ship.velocity, controls, @ship.pose.bulk, @warmth)

  // The axes move one after the other, so that the ship slides along a wall.
  x = @glide(Point { x: 1 }, velocity.x)
  y = @glide(Point { y: 1 }, velocity.y)
  @ship.velocity = Point { x, y }
}

// Takes back the latest gate that hasn't been undone, and returns it. It's none if there isn't one.
pub fn Flight.tow(edit self) -> Gate? {
  spec before = standing(old @gates_taken)
  claim result == before.last()
  claim if result is none { identical(self, old self) }
  claim if result is some(gate) {
    @gates_taken == old @gates_taken + [gate.reversed()]
      and standing(@gates_taken) == before[..before.size - 1]
      and @ship.pose.after(gate.change) == some(old @ship.pose)
      and @ship.velocity == Point {}
      and is_at_mouth(gate.entry, @ship)
  }

  claim identical(@garage, old @garage) and @arrival == old @arrival and @scrapes == old @scrapes

  Passage { gate, entered } = try @passages.pop()
  @ship = towing.set_down(@garage, gate.entry, entered)
  @gates_taken.push(gate.reversed())
  @warmth = 0
  gate
}

// The flight a tick later, for claims to compare with.
pub fn Flight.ticked(self, controls: Controls) -> Flight {
  var later = self
  later.tick(controls)
  later
}

pub proof fn the_moves_of_a_tick_are_short(flight: Flight, controls: Controls, warmth: Warmth) {
  spec pushed = accelerate(flight.ship.velocity, controls, flight.ship.pose.bulk, warmth)
  claim is_short(Point { x: pushed.x / ticks_per_second })
  claim is_short(Point { y: pushed.y / ticks_per_second })
}

// The way on the screen that the right thruster sends a ship. It's always away from the fin.
table rightward(roof: Direction, is_mirrored: Bool) -> Direction {
  :up    | false => :right
  :up    | true  => :left
  :right | false => :down
  :right | true  => :up
  :down  | false => :left
  :down  | true  => :right
  :left  | false => :up
  :left  | true  => :down
}

// From rest, with no wall or gate close by, the ship sets off just the way that it's steered.
pub proof fn the_controls_go_with_the_ship(flight: Flight, controls: Controls) {
  require flight.ship.velocity == Point {}
  require every near: Ship {
    if near.pose == flight.ship.pose
        and (near.at.x - flight.ship.at.x).abs() <= 1_000
        and (near.at.y - flight.ship.at.y).abs() <= 1_000 {
      flight.garage.doorway(near) is none and flight.garage.has_room_for(near)
    }
  }

  spec pose = flight.ship.pose
  spec offset = flight.ticked(controls).ship.at.minus(flight.ship.at)
  claim rightward(pose.roof, pose.is_mirrored).reach(offset).clamp(-1, 1) == controls.x
  claim pose.roof.reach(offset).clamp(-1, 1) == -controls.y

  pushed = accelerate(flight.ship.velocity, controls, pose.bulk, warmed(flight.warmth, controls))
  across = Point { x: pushed.x / ticks_per_second }
  down = Point { y: pushed.y / ticks_per_second }
  prove is_short(across) and is_short(down)
  prove across.x.clamp(-1, 1) == controls.x and down.y.clamp(-1, 1) == controls.y
  first = attempt(flight.garage, flight.ship, across)
  prove first.ship == flight.ship.moved(across)
  second = attempt(flight.garage, first.ship, down)
  prove second.ship == first.ship.moved(down)
  prove flight.ticked(controls).ship.at == second.ship.at
  prove offset == pose.orient(Point { x: across.x, y: down.y })
}

spec fn listed(gates: [Gate], move: Move) -> [Gate] {
  if move.gate is some(gate) { gates + [gate] } else { gates }
}

// A ship that's blocked rebounds at a quarter of its speed.
spec fn speed_after(move: Move, speed: Int) -> Int {
  if move.is_blocked { -speed / 4 } else { speed }
}

// A scrape is hitting something while moving toward it at more than 3 m/s.
spec fn scrapes_from(move: Move, speed: Int) -> Int {
  if move.is_blocked and speed.abs() > 3 * move.ship.pose.bulk.steps_per_meter { 1 } else { 0 }
}

// Moves along one of the ship's axes for a tick, and returns the speed that it's left with.
fn Flight.glide(edit self, axis: Point, speed: Int) -> Int {
  if @try_move(axis.times(speed / ticks_per_second)) { return speed }
  if speed.abs() * @ship.pose.bulk.step > scraping_speed * meter { @scrapes += 1 }
  -speed / 4
}

// The ship takes a gate at the moment that its center goes in.
fn Flight.try_move(edit self, steps: Point) -> Bool {
  spec move = attempt(old @garage, old @ship, steps)
  claim result != move.is_blocked and @ship == move.ship
  claim @gates_taken == listed(old @gates_taken, move)
  claim identical(@garage, old @garage)
    and @arrival == old @arrival
    and @scrapes == old @scrapes
    and @warmth == old @warmth
  claim if not result { identical(self, old self) }

  moved = @ship.moved(steps)
  if @garage.doorway(@ship) is some(gate) and gate.entry.distance_to(moved.center()) < 0 {
    carried = gate.carry(moved) else return false
    if not @garage.has_room_for(carried) { return false }
    if @passages.last() is some(latest) and latest.gate == gate.reversed() {
      _ = @passages.pop()
    } else {
      @passages.push(Passage { gate, entered: @ship })
    }

    @gates_taken.push(gate)
    @ship = carried
    return true
  }

  if not @garage.has_room_for(moved) { return false }
  @ship = moved
  true
}
