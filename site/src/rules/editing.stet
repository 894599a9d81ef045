// The edits that can be made to a layout.
import ./fault { Fault, apron }
import ./garage {
  Material, car_height, car_length, floor_bottom, floor_left, floor_right, floor_top,
}
import ./gate { Gate, Letter }
import ./layout { Layout, Obstacle, Pair, Place, is_allowed, most_obstacles }
import ./plane { Direction, Point }
import ./pose { Bulk, Change, Pose }

// An obstacle goes by its position in the layout's list.
pub type Piece = obstacle(Int) | mouth(Letter) | twin(Letter) | entrance | bay

pub fn pieces_of(layout: Layout) -> List<Piece> {
  [Piece.entrance, Piece.bay].list()
    + layout.pairs.flat_map(pair => [Piece.mouth(pair.letter), Piece.twin(pair.letter)])
    + List.filled_by(layout.obstacles.size, index => Piece.obstacle(index))
}

pub fn pair_of(layout: Layout, letter: Letter) -> Pair { layout.pairs[position_of(layout, letter)] }

fn position_of(layout: Layout, letter: Letter) -> Int {
  layout.pairs.find_where(pair => pair.letter == letter) else panic("there's no such gate")
}

// An obstacle's place is its top left corner.
pub fn place_of(layout: Layout, piece: Piece) -> Point {
  match piece {
    :obstacle(index) => Point { x: layout.obstacles[index].left, y: layout.obstacles[index].top }
    :mouth(letter) => pair_of(layout, letter).first
    :twin(letter) => pair_of(layout, letter).twin
    :entrance => layout.entrance
    :bay => layout.bay
  }
}

// The mouth that's a gate's entry.
pub fn mouth_of(gate: Gate) -> Piece {
  if gate.is_back { :twin(gate.letter) } else { :mouth(gate.letter) }
}

pub fn culprits(layout: Layout, found: Fault) -> List<Piece> {
  match found {
    :unbacked(gate) => [mouth_of(gate)]
    :obstructed(gate) => [mouth_of(gate)].list() + pieces_of(layout).filter(piece => {
      piece is :obstacle(index) and layout.obstacles[index].block().area.overlaps(apron(gate.entry))
    })
    :crowded(a, b) => [mouth_of(a), mouth_of(b)]
    :cramped_entrance => [:entrance]
    :long_title => []
    :no_shape | :shape_not_offered | :valet_failed => [:bay]
  }
}

pub data Corner { is_right: Bool, is_bottom: Bool }

// `nudge` and `stretch` are for arrow keys and drags, and go as far as they can. A number that's
// typed is taken as it is, or refused.
pub type Edit =
  | add(Obstacle)
  | add_gate
  | remove(Piece)
  | nudge(Piece, by: Point)
  | stretch(obstacle: Int, corner: Corner, by: Point)
  | place(Piece, at: Point)
  | set_edge(obstacle: Int, side: Direction, at: Int)
  | set_change(Letter, Change)
  | set_facing(Letter, Direction)
  | set_width(Letter, Int)
  | set_arrival(Bulk)
  | choose(Pose)

pub type Refusal = too_many_obstacles | too_many_gates | off_the_floor | permanent | bad_width

pub fn Edit.applied_to(self, layout: Layout) -> Layout {
  // No edit swaps the chosen shape for another, even if it takes that shape off offer.
  claim if succeeds {
    result.shape == if self is :choose(shape) { some(shape) } else { layout.shape }
  }

  var edited = layout
  match self {
    :add(obstacle) => {
      if layout.obstacles.size >= most_obstacles { fail Refusal.too_many_obstacles }
      edited.obstacles.push(obstacle)
    }
    :add_gate => edited.pairs = with_another(layout.pairs)
    :remove(:obstacle(index)) => _ = edited.obstacles.remove(index)
    :remove(:mouth(letter) | :twin(letter)) => _ = edited.pairs.remove(position_of(layout, letter))
    :remove(_) => fail Refusal.permanent
    :nudge(piece, by) => {
      to = place_of(layout, piece).plus(by)
      limit = furthest_place(layout, piece)
      put(edit edited, piece, Point {
        x: to.x.clamp(floor_left, limit.x),
        y: to.y.clamp(floor_top, limit.y),
      })
    }
    :stretch(index, corner, by) =>
      edited.obstacles[index] = stretched(layout.obstacles[index], corner, by)
    :place(piece, at) => {
      limit = furthest_place(layout, piece)
      if not (floor_left <= at.x <= limit.x and floor_top <= at.y <= limit.y) {
        fail Refusal.off_the_floor
      }

      put(edit edited, piece, at)
    }
    :set_edge(index, side, at) =>
      edited.obstacles[index] = with_edge(layout.obstacles[index], side, at)
    :set_change(letter, change) => {
      pair = pair_of(layout, letter)
      width = widths_for(change).min_by(it => (it - pair.width).abs()) else panic("8 m suits any")
      edited.pairs[position_of(layout, letter)] = Pair { ..pair, change, width }
    }
    :set_facing(letter, facing) => edited.pairs[position_of(layout, letter)].facing = facing
    :set_width(letter, width) => {
      if not is_allowed(pair_of(layout, letter).change, width) { fail Refusal.bad_width }
      edited.pairs[position_of(layout, letter)].width = width
    }
    :set_arrival(bulk) => edited.arrival = bulk
    :choose(shape) => edited.shape = shape
  }

  edited
}

pub fn widths_for(change: Change) -> List<Int> {
  List.filled_by(17, width => Int(width)).filter(width => is_allowed(change, width))
}

// A new gate is set in the outer walls, clear of where the others start.
table Starter | x: Int      | y: Int       | facing: Direction | twin_y: Int {
  a           | floor_right | 8            | :left             | 18
  b           | floor_right | 32           | :left             | 42
  c           | floor_left  | 8            | :right            | 18
  d           | floor_left  | 32           | :right            | 42
  e           | 40          | floor_bottom | :up               | floor_top
}

// It gets the first letter that's free, so removing a gate renames no other.
fn with_another(pairs: [Pair]) -> List<Pair> {
  letter = Letter.all.first_where(it => not pairs.any(pair => pair.letter == it))
    else fail Refusal.too_many_gates
  start = Starter.all[Int(letter)]
  added = Pair {
    letter,
    change: :mirror,
    first: Point { x: start.x, y: start.y },
    facing: start.facing,
    width: 8,
    twin: Point { x: start.x, y: start.twin_y },
  }

  (pairs + [added]).sorted_by(pair => Int(pair.letter))
}

// Each new obstacle starts a little way from the last, so that it can be seen.
pub fn next_obstacle(layout: Layout, material: Material) -> Obstacle {
  left = 30 + layout.obstacles.size % 10
  top = 8 + layout.obstacles.size % 10 * 3
  Obstacle { material, left, top, right: left + 2 * car_length, bottom: top + car_height }
}

// The wall that a drag across the floor draws. It's none if the drag hasn't gone anywhere.
pub fn wall_between(a: Point, b: Point) -> Obstacle? {
  if a == b { return none }
  left = min(a.x, b.x).clamp(floor_left, floor_right - 1)
  top = min(a.y, b.y).clamp(floor_top, floor_bottom - 1)
  right = max(a.x, b.x).clamp(left + 1, floor_right)
  bottom = max(a.y, b.y).clamp(top + 1, floor_bottom)
  Obstacle { material: :concrete, left, top, right, bottom }
}

fn furthest_place(layout: Layout, piece: Piece) -> Point {
  :obstacle(index) = piece else return Point { x: floor_right, y: floor_bottom }
  it = layout.obstacles[index]
  Point { x: floor_right - (it.right - it.left), y: floor_bottom - (it.bottom - it.top) }
}

fn put(edit layout: Layout, piece: Piece, at: Place) {
  match piece {
    :obstacle(index) => {
      it = layout.obstacles[index]
      layout.obstacles[index] = Obstacle {
        material: it.material,
        left: at.x,
        top: at.y,
        right: at.x + it.right - it.left,
        bottom: at.y + it.bottom - it.top,
      }
    }
    :mouth(letter) => layout.pairs[position_of(layout, letter)].first = at
    :twin(letter) => layout.pairs[position_of(layout, letter)].twin = at
    :entrance => layout.entrance = at
    :bay => layout.bay = at
  }
}

// A row of cars keeps its height, and gains or loses whole cars.
fn stretched(it: Obstacle, corner: Corner, by: Point) -> Obstacle {
  (unit, down) = if it.material == :concrete { (1, by.y) } else { (car_length, 0) }
  across = (by.x + unit / 2).floor_div(unit)
  spare = (it.right - it.left) / unit - 1
  var (left, top, right, bottom) = (it.left, it.top, it.right, it.bottom)
  if corner.is_right {
    right += unit * across.clamp(-spare, (floor_right - right) / unit)
  } else {
    left += unit * across.clamp(-((left - floor_left) / unit), spare)
  }

  if corner.is_bottom {
    bottom = (bottom + down).clamp(top + 1, floor_bottom)
  } else {
    top = (top + down).clamp(floor_top, bottom - 1)
  }

  Obstacle { material: it.material, left, top, right, bottom }
}

// An edge that's put past the opposite one pushes it along, so edges can be typed in any order.
fn with_edge(it: Obstacle, side: Direction, at: Int) -> Obstacle {
  (least, most) = if side.is_sideways() {
    (floor_left, floor_right)
  } else {
    (floor_top, floor_bottom)
  }

  if not least <= at <= most { fail Refusal.off_the_floor }
  (across, down) = (it.right - it.left, it.bottom - it.top)
  var (left, top, right, bottom) = (it.left, it.top, it.right, it.bottom)
  match side {
    :left => (left, right) = (at, if at < right { right } else { min(at + across, floor_right) })
    :right => (left, right) = (if left < at { left } else { max(at - across, floor_left) }, at)
    :up => (top, bottom) = (at, if at < bottom { bottom } else { min(at + down, floor_bottom) })
    :down => (top, bottom) = (if top < at { top } else { max(at - down, floor_top) }, at)
  }

  Obstacle.between(it.material, left, top, right, bottom) else fail Refusal.off_the_floor
}
