// Where each piece is on the draft's picture, and what a press there takes hold of.
import ../rules/bay { Bay }
import ../rules/editing { Corner, Piece, pair_of, pieces_of }
import ../rules/gate { Mouth }
import ../rules/layout { Layout }
import ../rules/plane { Point, Rect, meter }

// Dragging over the bare floor draws a wall.
pub type Grip = body(Piece) | corner(Int, Corner) | floor

pub table piece_in(grip: Grip) -> Piece? {
  :body(piece)      => piece
  :corner(index, _) => :obstacle(index)
  :floor            => none
}

// The part of the picture that a piece takes up.
pub fn extent(plan: Layout, piece: Piece) -> Rect {
  match piece {
    :obstacle(index) => plan.obstacles[index].block().area
    :mouth(letter) => mouth_extent(pair_of(plan, letter).gate().entry)
    :twin(letter) => mouth_extent(pair_of(plan, letter).gate().exit)
    :entrance => plan.ship().bounds()
    :bay => if paint_for(plan) is some(paint) {
      paint.bounds()
    } else {
      Rect.from_meters(plan.bay.x - 3, plan.bay.y - 3, plan.bay.x + 3, plan.bay.y + 3)
    }
  }
}

// This takes in the mouth's sign.
fn mouth_extent(mouth: Mouth) -> Rect { mouth.strip(7) }

// The chosen shape is drawn even while no route leads to it.
pub fn paint_for(plan: Layout) -> Bay? { Bay.along(try plan.shape, [], plan.bay) }

pub fn corner_of(area: Rect, corner: Corner) -> Point {
  Point {
    x: if corner.is_right { area.right } else { area.left },
    y: if corner.is_bottom { area.bottom } else { area.top },
  }
}

// A handle is larger than what it belongs to, so the one that was touched may be covering another
// corner, or the middle of a wall or a row. A press within `reach` of a middle is on it. That and
// `press` are in meters.
pub fn aimed_at(plan: Layout, touched: Grip, press: (F64, F64), reach: F64) -> Grip {
  piece = piece_in(touched) else return touched
  area = extent(plan, piece)
  at = Point { x: length_of(press.0), y: length_of(press.1) }
  neighbor = if area.surrounds(at) { none } else { obstacle_centered_on(plan, at, reach) }
  :corner(index, _) = touched else return :body(neighbor else piece)

  // Where there isn't room for both a middle and a corner, the middle wins.
  corner = Corner { is_right: at.x > middle(area).x, is_bottom: at.y > middle(area).y }
  to_corner = distance(at, corner_of(area, corner))
  if neighbor is some(other) and distance(at, middle(extent(plan, other))) < to_corner {
    return :body(other)
  }

  if distance(at, middle(area)) <= max(reach, to_corner) { return :body(piece) }
  :corner(index, corner)
}

fn obstacle_centered_on(plan: Layout, at: Point, reach: F64) -> Piece? {
  pieces_of(plan).last_where(piece => {
    area = extent(plan, piece)
    piece is :obstacle(_) and area.surrounds(at) and distance(at, middle(area)) <= reach
  })
}

fn length_of(meters: F64) -> Int {
  (meters * F64(meter)).round().to_int() else panic("a press is on the picture")
}

fn middle(area: Rect) -> Point {
  Point { x: (area.left + area.right) / 2, y: (area.top + area.bottom) / 2 }
}

// In meters.
fn distance(a: Point, b: Point) -> F64 {
  offset = a.minus(b)
  F64(offset.x * offset.x + offset.y * offset.y).sqrt() / F64(meter)
}
