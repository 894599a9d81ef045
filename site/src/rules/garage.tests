import ./gate { Mouth }
import ./plane { Direction }

fn gate_at(x: Int, y: Int, facing: Direction, span: Int = 8) -> Gate {
  Gate(:a, :mirror, Mouth { at: Point { x, y }, facing, width: span }, Point {})
}

test "mouths can be side by side, back to back or round a corner, but can't overlap or cross" {
  gate = gate_at(38, 6, :left)
  expect are_apart(gate, gate_at(38, 14, :left)) and are_apart(gate, gate_at(39, 6, :right))
  expect are_apart(gate, gate_at(34, 2, :down))
  expect not are_apart(gate, gate_at(38, 10, :left))
  expect not are_apart(gate, gate_at(35, 3, :down))
}

test "mouths that face each other have to be further apart than any ship that fits is long" {
  (span, too_near) = each((4, 3), (6, 6), (8, 6), (10, 12), (16, 12))
  gate = gate_at(38, 20, :left, span: span)
  expect not are_apart(gate, gate_at(38 - too_near, 20, :right, span: span))
  expect are_apart(gate, gate_at(37 - too_near, 20, :right, span: span))
}
