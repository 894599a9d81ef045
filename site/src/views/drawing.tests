import ../rules/plane { Point }
import ../rules/pose { Bulk, Pose }

// Where SVG puts a point under a list of transforms, of which the last applies first.
fn transformed(transforms: Str, point: Point) -> (F64, F64) {
  var x = F64(point.x) / 1000.0, y = F64(point.y) / 1000.0
  for transform in transforms.split(')').list().reversed() {
    (name, some(arguments)) = transform.trim().cut('(') else continue
    by = arguments.words().list().map(word => word.to_float() else panic("not a number"))
    angle = by[0].to_radians()
    (x, y) = match name {
      "translate" => (x + by[0], y + by[1])
      "scale" => (x * by[0], y * by[1])
      "rotate" => (x * angle.cos() - y * angle.sin(), x * angle.sin() + y * angle.cos())
      else => panic("unknown transform {name}")
    }
  }

  (x, y)
}

test "in every pose, the picture is put where the rules have the ship" {
  pose = Pose { bulk: each(Bulk.all), roof: each(Direction.all), is_mirrored: each(false, true) }
  ship = Ship { pose, at: Point { x: 91_234, y: 56_789 } }
  for point in [Point {}, Point { x: -16_000, y: -11_000 }, Point { x: 13_000, y: -4_000 }] {
    (x, y) = transformed(placement(ship), point)
    at = ship.locate(point)
    expect (x * 1000.0).round() == F64(at.x) and (y * 1000.0).round() == F64(at.y)
  }
}
