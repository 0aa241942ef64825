// The drawing that's waiting on a first visit: "hello", in joined-up writing.
import ./brush { Trail }
import ./camera { Point }
import ./ledger { Ledger }

// The pen is pulled toward each of these seats in turn.
const guides: List<(Int, Int)> = [
  (42, 182), (42, 182), (85, 141), (112, 81), (98, 54), (78, 86), (72, 188), (72, 188),
  (84, 134), (118, 120), (112, 178), (136, 188), (178, 158), (180, 122), (148, 130), (146, 186),
  (195, 186), (234, 106), (228, 50), (204, 90), (202, 188), (246, 184), (282, 106), (276, 50),
  (252, 90), (250, 190), (286, 182), (294, 130), (330, 122), (336, 172), (306, 194), (286, 166),
  (306, 118), (336, 142), (358, 126), (358, 126),
]

pub fn greeting() -> Ledger {
  points = guides.map(((x, y)) => Point { x: F64(x), y: F64(y) })
  var sent = Ledger(), trail = Trail(brush.cell_at(points[0]), 2, :one_in_all)
  for index in 1..points.size - 1 {
    for step in 1..=6 {
      tip = along_curve(points[index - 1], points[index], points[index + 1], F64(step) / 6.0)
      for pod in trail.extend(brush.cell_at(tip)) { sent.send(:all_staff, pod) }
    }
  }

  sent
}

// The curve runs between the middles of the two lines that meet at `corner`.
fn along_curve(before: Point, corner: Point, after: Point, share: F64) -> Point {
  before.toward(corner, 0.5 + share / 2.0).toward(corner.toward(after, share / 2.0), share)
}
