// How the wall is being looked at. Nothing here can change the staff.
import extra/gestures { Motion }
import ./office
import ./rules/brush { Cell }
import ./rules/camera { Camera, Point }
import ./rules/grid { Grid }
import ./rules/ledger { Group }

// How many pixels wide a tile is in a close-up.
const close_up_tile = 120.0

pub var eye = Camera {}
pub live can_zoom_in = @eye.seat_size() < camera.largest_seat * 0.999
pub live can_zoom_out = @eye.seat_size() > @eye.smallest_seat() * 1.001
pub live is_gliding = glide.running
pub live is_close = @eye.seat_size() * F64(@shown.span) > close_up_tile / 4.0

// This ends a glide. `glide.stop` may run other code, which the claims in hand.stet can't be proved
// across.
var is_held_still = false

pub var filter = Group.all_staff
pub live shown = Grid(@filter)

// `hand` is a mouse, a pen or a finger.
pub type Pointing = nothing | hand | keys

// The point of the wall that was last pointed at, and what's still pointing there.
pub var pointer = Point { x: 200.5, y: 125.5 }
pub var pointing = Pointing.nothing
pub live is_pointing = @pointing != :nothing
pub live pointed_tile = @shown.nearest_tile(@pointer)

pub live subject = @shown.occupant(office.staff, @pointed_tile.column, @pointed_tile.row)
  else panic("the nearest tile is on the wall")

pub fn fit(width: F64, height: F64) {
  @eye = Camera { ..@eye, width: max(width, 1.0), height: max(height, 1.0) }

  // A motion that goes nowhere still pulls the wall's edges back to the new frame.
  @eye.follow(Motion { x: 0.0, y: 0.0 })
  keep_up_with_keys()
}

pub fn follow(motion: Motion) {
  hold_still()
  @eye.follow(motion)
}

pub fn hold_still() { @is_held_still = true }

pub fn point_at(pixel: Point) {
  @pointer = @eye.to_wall(pixel)
  @pointing = :hand
}

pub fn stop_pointing() {
  if @pointing == :hand { @pointing = :nothing }
}

pub fn show_only(group: Group) { @filter = group }

// Moves the pointer by whole tiles, for the keyboard.
pub fn step_pointer(right: Int, down: Int) {
  wanted = Cell { column: @pointed_tile.column + right, row: @pointed_tile.row + down }
  @pointer = @shown.middle_of(@shown.nearest_tile(@shown.middle_of(wanted)))
  @pointing = :keys
  keep_up_with_keys()
}

// Hands the pointer to the keyboard, if a hand has left it where it can't be seen.
pub fn reveal_pointer() {
  if not @is_pointing or not @eye.shows(@pointer) { step_pointer(0, 0) }
}

fn keep_up_with_keys() {
  if @pointing == :keys { @eye.bring_into_view(@pointer) }
}

pub fn zoom_by(factor: F64) {
  glide(@eye.to_wall(@eye.middle()), @eye.seat_size() * factor)
}

// Flies in to whoever is being pointed at or is in the middle, or back out to the whole wall.
pub fn toggle_close_up() {
  if @is_close {
    zoom_by(0.0)
  } else {
    if not @is_pointing { @pointer = @eye.to_wall(@eye.middle()) }
    glide(@shown.middle_of(@pointed_tile), close_up_tile / F64(@shown.span))
  }
}

action glide(point: Point, seat_size: F64) {
  restart if running

  @is_held_still = false
  (first_pixel, first_size) = (@eye.to_screen(point), @eye.seat_size())
  growth = min(max(seat_size, @eye.smallest_seat()), camera.largest_seat) / first_size
  length_ms = if Window.matches_media("(prefers-reduced-motion: reduce)") {
    1.0
  } else {
    80.0 + 260.0 * growth.log2().abs()
  }

  start = await Window.next_frame()
  var progress = 0.0
  while progress < 1.0 {
    progress = min((await Window.next_frame() - start) / length_ms, 1.0)
    if @is_held_still { return }
    eased = progress * progress * (3.0 - 2.0 * progress)
    @eye.place(point, first_pixel.toward(@eye.middle(), eased), first_size * growth.pow(eased))
    keep_up_with_keys()
  }
}

pub fn start_over() {
  @filter = :all_staff
  follow(Motion { x: 0.0, y: 0.0, scale: 0.0 })
}
