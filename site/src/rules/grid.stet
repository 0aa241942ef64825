// The tiles that a filter shows. With no filter there's one for each seat. With one, the holder of
// that load takes up the whole of their pod, so that the picture has no gaps.
import ./brush { Cell }
import ./camera { Point }
import ./ledger { Group, Ledger }
import ./loads { Load }
import ./seating { Seat, column_of, row_of }
import ./wall { Wall }

// `span` is how many seats wide a tile is.
pub type Grid {
  pub readonly filter: Group,
  pub readonly columns: Int,
  pub readonly rows: Int,
  pub readonly span: Int,
}
  claim (@columns, @rows, @span) == if @filter == :all_staff { (400, 250, 1) } else { (133, 83, 3) }

pub fn Grid.new(filter: Group) -> Grid {
  claim result.filter == filter

  span = if filter == :all_staff { 1 } else { seating.pod_side }
  Grid { filter, columns: seating.columns / span, rows: seating.rows / span, span }
}

// Whose tile this is, or none if it's off the wall.
pub fn Grid.occupant(self, staff: Wall, column: Int, row: Int) -> Seat? {
  claim (result is not none) == (0 <= column < @columns and 0 <= row < @rows)

  // They sit under that tile, and hold what the filter asks for.
  claim if result is some(seat) {
    column_of(seat) / @span == column
      and row_of(seat) / @span == row
      and (@filter == :all_staff or @filter == :holders(staff.at(seat).load))
  }

  claim never panics

  match @filter {
    :all_staff => seating.seat_at(column, row)
    :holders(load) => staff.holder(load, try seating.pod_at(column, row))
  }
}

// With no filter, everyone has a tile.
pub proof fn nobody_is_left_out(staff: Wall, seat: Seat) {
  claim Grid(:all_staff).occupant(staff, column_of(seat), row_of(seat)) == seat
}

// Through a filter, each tile shows its own pod's memos for that load.
pub proof fn a_filter_shows_its_picture(
  staff: Wall,
  sent: Ledger,
  load: Load,
  column: Int,
  row: Int,
) {
  require staff.shows(sent) and 0 <= column < 133 and 0 <= row < 83
  claim Grid(:holders(load)).occupant(staff, column, row) is some(seat)
    and staff.at(seat).load == load
    and staff.at(seat).memos == sent.memos(load, row * 133 + column)
}

// The tile that's at this point, or else the nearest one to it.
pub fn Grid.nearest_tile(self, point: Point) -> Cell {
  claim 0 <= result.column < @columns and 0 <= result.row < @rows

  cell = brush.cell_at(point, span: @span)
  Cell { column: cell.column.clamp(0, @columns - 1), row: cell.row.clamp(0, @rows - 1) }
}

pub fn Grid.middle_of(self, tile: Cell) -> Point {
  Point { x: (F64(tile.column) + 0.5) * F64(@span), y: (F64(tile.row) + 0.5) * F64(@span) }
}
