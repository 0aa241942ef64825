// What's drawn over the wall to show where the pointer is.
import browser
import /site/src/rules/brush { Cell }
import /site/src/rules/seating { Pod }
import ./layout { Layout }
import ./sheet { Pen }

// Draws a line round the pods that a memo would reach.
pub fn outline_pods(pen: Pen, pods: [Pod], place: Layout) {
  side = place.tile / F64(place.grid.span) * F64(seating.pod_side)
  inside = Set.of(pods)
  pen.begin_path()
  for pod in inside {
    (column, row) = (pod % seating.pod_columns, pod / seating.pod_columns)
    x = place.across.origin + (F64(column) + 0.5) * side
    y = place.down.origin + (F64(row) + 0.5) * side
    for (right, below) in [(1, 0), (-1, 0), (0, 1), (0, -1)] {
      if seating.pod_at(column + right, row + below) is some(next) and inside.has(next) { continue }
      pen.move_to(x + F64(right - below) * side / 2.0, y + F64(below - right) * side / 2.0)
      pen.line_to(x + F64(right + below) * side / 2.0, y + F64(below + right) * side / 2.0)
    }
  }

  pen.line_cap = :square
  pen.stroke_style = "rgb(45 42 38 / 0.6)"
  pen.line_width = 1.5 * place.pixel_ratio
  pen.stroke()
}

// Frames the tile of the person whose file is open, once it's large enough to see them. As the
// keyboard's cursor, the frame is drawn at any zoom, and stays large enough to find.
pub fn frame_tile(pen: Pen, cell: Cell, place: Layout, is_cursor: Bool = false) {
  smallest = 10.0 * place.pixel_ratio
  if place.tile < smallest and not is_cursor { return }
  side = max(place.tile, smallest)
  margin = (side - place.tile) / 2.0
  pen.stroke_style = "#b23a2e"
  pen.line_width = 2.5 * place.pixel_ratio
  pen.stroke_rect(
    place.across.edge(cell.column) - margin,
    place.down.edge(cell.row) - margin,
    side,
    side,
  )
}
