// A picture that's sent all at once, as a stamp or some words are.
import ./brush { Cell }
import ./seating { Pod }

// Each row is a line of text, in which "#" asks for one memo, "o" for two, and anything else for
// none.
pub data Stencil { rows: List<Text>, scale: Int }

pub table memos_for(mark: u8) -> Int {
  '#'  => 1
  'o'  => 2
  else => 0
}

// The pods that it covers when each row is centered on a cell. A pod is listed once for each memo.
pub fn Stencil.pods(self, middle: Cell) -> List<Pod> {
  var pods = List<Pod>()
  top = middle.row - @rows.size * @scale / 2
  for y in 0..@rows.size * @scale {
    marks = @rows[y / @scale]
    left = middle.column - marks.size * @scale / 2
    for x in 0..marks.size * @scale {
      pod = seating.pod_at(left + x, top + y) else continue
      for _ in 0..memos_for(marks[x / @scale]) { pods.push(pod) }
    }
  }

  pods
}

expect Stencil { rows: [".#.", "o.."], scale: 1 }.pods(Cell { column: 1, row: 1 }) == [1, 133, 133]
expect Stencil { rows: ["##"], scale: 2 }.pods(Cell { column: 0, row: 1 }) == [0, 1, 133, 134]
