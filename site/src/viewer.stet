// How the wall is being looked at. Nothing here can change the staff.
import extra/gestures { Motion }
import ./office
import ./rules/camera { Camera, Point }
import ./rules/grid { Grid }
import ./rules/ledger { Group }

pub var eye = Camera {}
pub var filter = Group.all_staff
pub live shown = Grid(@filter)

// The point of the wall that was last pointed at, and whether the pointer is still there.
pub var pointer = Point { x: 200.5, y: 125.5 }
pub var is_pointing = false
pub live pointed_tile = @shown.nearest_tile(@pointer)

pub live subject = @shown.occupant(office.staff, @pointed_tile.column, @pointed_tile.row)
  else panic("the nearest tile is on the wall")

pub fn fit(width: F64, height: F64) {
  @eye = Camera { ..@eye, width: max(width, 1.0), height: max(height, 1.0) }

  // A motion that goes nowhere still pulls the wall's edges back to the new frame.
  @eye.follow(Motion { x: 0.0, y: 0.0 })
}

pub fn follow(motion: Motion) { @eye.follow(motion) }

pub fn point_at(pixel: Point) {
  @pointer = @eye.to_wall(pixel)
  @is_pointing = true
}

pub fn stop_pointing() { @is_pointing = false }

pub fn show_only(group: Group) { @filter = group }
