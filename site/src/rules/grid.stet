// The tiles that a filter shows. With no filter there's one for each seat. With one, the holder of
// that load takes up the whole of their pod, so that the picture has no gaps.
import ./brush { Cell }
import ./camera { Point }
import ./ledger { Group }
import ./seating { Seat }
import ./wall { Wall }

// `span` is how many seats wide a tile is.
pub data Grid { filter: Group, columns: Int, rows: Int, span: Int }

pub fn Grid.new(filter: Group) -> Grid {
  span = if filter == :all_staff { 1 } else { seating.pod_side }
  Grid { filter, columns: seating.columns / span, rows: seating.rows / span, span }
}

// Whose tile this is, or none if it's off the wall.
pub fn Grid.occupant(self, staff: Wall, column: Int, row: Int) -> Seat? {
  match @filter {
    :all_staff => seating.seat_at(column, row)
    :holders(load) => staff.holder(load, try seating.pod_at(column, row))
  }
}

// The tile that's at this point, or else the nearest one to it.
pub fn Grid.nearest_tile(self, point: Point) -> Cell {
  cell = brush.cell_at(point, span: @span)
  Cell { column: cell.column.clamp(0, @columns - 1), row: cell.row.clamp(0, @rows - 1) }
}

pub fn Grid.middle_of(self, tile: Cell) -> Point {
  Point { x: (F64(tile.column) + 0.5) * F64(@span), y: (F64(tile.row) + 0.5) * F64(@span) }
}
