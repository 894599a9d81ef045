// Endless garages, each made from its number. Gates are scattered round four rooms, and the bay is
// then painted for wherever one of the longer routes through them leads. Lengths are in meters.
import random { Rng }
import ./bay { Bay }
import ./chart { Plan, Spot }
import ./garage { Block, Garage, cars, wall }
import ./gate { Gate, Letter, Mouth }
import ./level { Level }
import ./plane { Direction, Point, opposite }
import ./pose { Change, Pose }

const fewest_gates = 3
const most_gates = 6

// These are the rooms' middles, as far as a ship above the parked cars is concerned.
const rooms: List<Point> = [
  Point { x: 20, y: 12 },
  Point { x: 60, y: 12 },
  Point { x: 20, y: 36 },
  Point { x: 60, y: 36 },
]

const memos: List<Text> = [
  "They rebuild this place every night. I've stopped asking.",
  "Another one. Is there some sort of conference?",
  "The form says that it can be done. The form has never been wrong.",
  "I only paint the bays. I don't choose them.",
]

pub fn level(night: Int) -> Level {
  var rng = random.new(night)
  loop {
    if attempt(edit rng, night) is some(found) { return found }
  }
}

pub fn title(night: Int) -> Text { "Night Shift {night}" }

fn attempt(edit rng: Rng, night: Int) -> Level? {
  [entrance, bay_at] = rng.sample(rooms, 2) else panic("there are four rooms")
  var sites = rooms.flat_map(room => Direction.all.map(facing => site_in(room, facing)))

  // A sign on the floor or the ceiling would cover the bay.
  sites.retain(site => site != site_in(bay_at, :up) and site != site_in(bay_at, :down))
  rng.shuffle(edit sites)

  var blocks = partitions(edit rng, edit sites)
  var gates = List<Gate>()
  for index, change in changes(edit rng) {
    width = if change == :grow { pick(edit rng, [4, 8]) } else { pick(edit rng, [8, 8, 14]) }
    gates.push(try fit_gate(edit sites, Letter.all[index], change, width))
  }

  for room in rooms {
    blocks.append(parked_cars(room, sites.has(site_in(room, :up))))
  }

  garage = Garage(blocks, gates)
  plans = chart.plans(garage, Spot { pose: Pose {}, at: entrance }, bay_at)
  plan = try plans.last_where(is_a_good_puzzle)
  bay = try Bay.along(Pose {}, plan.route(), bay_at)
  memo = memos[night % memos.size]
  Level { title: title(night), memo, garage, entrance, bay, guide: :chart }
}

fn is_a_good_puzzle(plan: Plan) -> Bool {
  plan.pose.is_mirrored
    and plan.pose.bulk != :medium
    and fewest_gates <= plan.route().size <= most_gates
}

fn pick<T: Copy>(edit rng: Rng, choices: [T]) -> T { choices[rng.below(choices.size)] }

fn changes(edit rng: Rng) -> List<Change> {
  var chosen: List<Change> = [pick(edit rng, [Change.mirror, Change.flip]), :turn_right, :grow]
  chosen.push(pick(edit rng, [Change.mirror, Change.flip, Change.turn_left, Change.grow]))
  rng.shuffle(edit chosen)
  chosen
}

// The middle of one side of a room, where a mouth or a gap can go.
data Site { at: Point, facing: Direction }

fn site_in(room: Point, facing: Direction) -> Site {
  distance = match facing {
    :left | :right => 18
    :down => 10
    :up => 12
  }

  Site { at: room.minus(facing.by(distance)), facing }
}

// Uses up two sites that face the ways that this change needs, if there are any.
fn fit_gate(edit sites: List<Site>, letter: Letter, change: Change, width: Int) -> Gate? {
  entry = try sites.pop()
  facing = change.redirect(opposite(entry.facing))
  exit = sites.remove(try sites.find_where(site => site.facing == facing))
  Gate(letter, change, Mouth { at: entry.at, facing: entry.facing, width }, exit.at)
}

// The walls between the rooms. One has a gap, which uses up the sites on both sides of it.
fn partitions(edit rng: Rng, edit sites: List<Site>) -> List<Block> {
  room = pick(edit rng, rooms)
  half = pick(edit rng, [2, 3, 4])
  if rng.chance(0.5) {
    sites.retain(site => site.at.y != room.y or site.at.x is not (38 | 42))
    [wall(38, 2, 42, room.y - half), wall(38, room.y + half, 42, 48), wall(2, 24, 78, 26)]
  } else {
    sites.retain(site => site.at.x != room.x or site.at.y is not (24 | 26))
    [wall(2, 24, room.x - half, 26), wall(room.x + half, 24, 78, 26), wall(38, 2, 42, 48)]
  }
}

fn parked_cars(room: Point, is_floor_free: Bool) -> List<Block> {
  floor = room.y + 12
  if is_floor_free { return [cars(7, room.x - 18, floor)] }
  [cars(1, room.x - 16, floor), cars(1, room.x + 11, floor)]
}
