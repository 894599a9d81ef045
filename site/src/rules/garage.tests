import ./gate { Mouth }
import ./plane { Direction }

fn gate_at(x: Int, y: Int, facing: Direction) -> Gate {
  Gate(:a, :mirror, Mouth { at: Point { x, y }, facing, width: 8 }, Point {})
}

test "mouths can be side by side or back to back, but can't overlap or share a corner" {
  gate = gate_at(38, 6, :left)
  expect are_apart(gate, gate_at(38, 14, :left)) and are_apart(gate, gate_at(39, 6, :right))
  expect not are_apart(gate, gate_at(38, 10, :left)) and not are_apart(gate, gate_at(34, 2, :down))
}
