// What the drawings share. One unit of a drawing is a tenth of a meter.
import ../rules/plane { Direction, Rect }
import ../rules/ship { Ship }

pub const units_per_meter = 10

pub fn units(length: Int) -> F64 { F64(length) / 1000.0 }

// How far to turn something that's drawn pointing up.
pub table degrees(direction: Direction) -> Int {
  :up    => 0
  :right => 90
  :down  => 180
  :left  => 270
}

// The transform that takes the ship's own drawing to its place in the garage.
pub fn placement(ship: Ship) -> Text {
  center = ship.center()
  step = ship.pose.bulk.step
  across = if ship.pose.is_mirrored { -step } else { step }
  "translate({units(center.x)} {units(center.y)}) rotate({degrees(ship.pose.roof)}) scale({across} {step})"
}

pub view Box(area: Rect, ...rect) {
  <rect
    x={units(area.left)}
    y={units(area.top)}
    width={units(area.width())}
    height={units(area.height())}
    ...
  />
}
