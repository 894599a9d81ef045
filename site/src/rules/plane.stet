// Points, directions and rectangles in whole numbers, so that nothing is ever rounded.
// As on a screen, y points down.

// A length in the garage is counted in tenths of a millimeter.
pub const meter = 10_000

pub data Point { x: Int = 0, y: Int = 0 }

pub fn Point.plus(self, other: Point) -> Point { Point { x: @x + other.x, y: @y + other.y } }
pub fn Point.minus(self, other: Point) -> Point { Point { x: @x - other.x, y: @y - other.y } }
pub fn Point.times(self, factor: Int) -> Point { Point { x: @x * factor, y: @y * factor } }

pub type Direction = up | right | down | left

pub table opposite(direction: Direction) -> Direction {
  :up    => :down
  :right => :left
  :down  => :up
  :left  => :right
}

// The offset of a move in this direction.
pub fn Direction.by(self, distance: Int) -> Point {
  match self {
    :up => Point { y: -distance }
    :right => Point { x: distance }
    :down => Point { y: distance }
    :left => Point { x: -distance }
  }
}

// How far an offset reaches in this direction.
pub fn Direction.reach(self, offset: Point) -> Int {
  match self {
    :up => -offset.y
    :right => offset.x
    :down => offset.y
    :left => -offset.x
  }
}

pub fn Direction.is_sideways(self) -> Bool { self is :left | :right }

// The way along a wall that faces in this direction.
pub fn Direction.along(self) -> Direction {
  if @is_sideways() { :down } else { :right }
}

pub data Rect { left: Int, top: Int, right: Int, bottom: Int }

pub fn Rect.between(a: Point, b: Point) -> Rect {
  Rect { left: min(a.x, b.x), top: min(a.y, b.y), right: max(a.x, b.x), bottom: max(a.y, b.y) }
}

pub fn Rect.from_meters(left: Int, top: Int, right: Int, bottom: Int) -> Rect {
  Rect { left: left * meter, top: top * meter, right: right * meter, bottom: bottom * meter }
}

pub fn Rect.top_left(self) -> Point { Point { x: @left, y: @top } }
pub fn Rect.bottom_right(self) -> Point { Point { x: @right, y: @bottom } }
pub fn Rect.width(self) -> Int { @right - @left }
pub fn Rect.height(self) -> Int { @bottom - @top }

pub fn Rect.widened(self, margin: Int) -> Rect {
  Rect {
    left: @left - margin,
    top: @top - margin,
    right: @right + margin,
    bottom: @bottom + margin,
  }
}

pub fn Rect.contains(self, other: Rect) -> Bool {
  @left <= other.left and other.right <= @right and @top <= other.top and other.bottom <= @bottom
}

// Rectangles that only touch don't overlap.
pub fn Rect.overlaps(self, other: Rect) -> Bool {
  @left < other.right and other.left < @right and @top < other.bottom and other.top < @bottom
}

// Whether they overlap or touch.
pub fn Rect.meets(self, other: Rect) -> Bool {
  @left <= other.right and other.left <= @right and @top <= other.bottom and other.top <= @bottom
}

// Whether the point is strictly inside.
pub fn Rect.surrounds(self, point: Point) -> Bool {
  @left < point.x < @right and @top < point.y < @bottom
}

pub proof fn rectangles_that_share_a_point_overlap(a: Rect, b: Rect, point: Point) {
  claim if a.surrounds(point) and b.surrounds(point) { a.overlaps(b) }
}
