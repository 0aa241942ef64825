// A picture that's sent all at once, as a stamp or some words are.
import ./brush { Cell }
import ./mailing { Imprint }
import ./seating { Pod }

// Each row is a line of text, in which "#" is the first tone, "o" is the second, and anything else
// is left blank.
pub data Stencil { rows: List<Text>, scale: Int }

// The pods that it covers when each row is centered on a cell.
pub fn Stencil.imprint(self, middle: Cell) -> Imprint {
  Imprint { first_tone: @pods_with('#', middle), second_tone: @pods_with('o', middle) }
}

fn Stencil.pods_with(self, mark: u8, middle: Cell) -> List<Pod> {
  var pods = List<Pod>()
  top = middle.row - @rows.size * @scale / 2
  for y in 0..@rows.size * @scale {
    marks = @rows[y / @scale]
    left = middle.column - marks.size * @scale / 2
    for x in 0..marks.size * @scale {
      pod = seating.pod_at(left + x, top + y) else continue
      if marks[x / @scale] == mark { pods.push(pod) }
    }
  }

  pods
}

expect Stencil { rows: [".#.", "o.."], scale: 1 }.imprint(Cell { column: 1, row: 1 })
  == Imprint { first_tone: [1], second_tone: [133] }

expect Stencil { rows: ["##"], scale: 2 }.imprint(Cell { column: 0, row: 1 })
  == Imprint { first_tone: [0, 1, 133, 134] }
