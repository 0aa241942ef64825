// Draws everyone who's in view. Most of them look just like somebody else, and just as they did a
// frame ago, so each pose is drawn once on a sheet of sprites and copied from there.
import browser
import /site/src/rules/employee { Employee }
import /site/src/rules/loads { Load }
import /site/src/rules/seating { Seat }
import /site/src/rules/spin { Phase }
import /site/src/rules/wall { Wall }
import ./atlas { Atlas }
import ./figure
import ./layout { Layout, ramp }
import ./sheet { Pen }

// Any more figures than this would be too slow to draw, and too small to make out.
const most_figures = 2400.0

// Someone's place on the screen, and the keys of their sprites. Those that look alike have the same
// key.
data Use { seat: Seat, body: Int, head: Int, x: F64, y: F64 }

// `tile` is how many pixels wide the sprites were last shown.
pub type Crowd { bodies: Atlas, heads: Atlas, tile: F64 = 0.0, still_frames: Int = 0 }

pub fn Crowd.new() -> Crowd { Crowd { bodies: Atlas(), heads: Atlas() } }

pub fn Crowd.paint(edit self, pen: Pen, staff: Wall, now: Int, place: Layout) {
  smallest = max((F64(pen.canvas.width * pen.canvas.height) / most_figures).sqrt(), 12.0)
  if place.tile <= smallest { return }
  @follow_zoom(place.tile)
  cast = cast_of(staff, now, place, @bodies.side)
  @draw_missing(cast, staff, now)
  pen.global_alpha = ramp(place.tile, smallest, smallest * 1.25)
  @copy_to(pen, cast)
  pen.global_alpha = 1
}

// During a zoom the old sprites are stretched a little. They're drawn afresh once it has stopped.
fn Crowd.follow_zoom(edit self, tile: F64) {
  @still_frames = if tile == @tile { @still_frames + 1 } else { 0 }
  @tile = tile
  wanted = tile.round().to_int_clamped(1, atlas.sheet_side)
  if wanted != @bodies.side and (@still_frames > 8 or not (0.7 < tile / F64(@bodies.side) < 1.4)) {
    @bodies.start_over(wanted)
    @heads.start_over((wanted * 2).ceil_div(5))
  }
}

// A head's sprite is only the small square of the tile that starts here.
fn head_corner(size: F64) -> (F64, F64) { ((size * 0.32).floor(), (size * 0.13).floor()) }

fn Crowd.draw_missing(edit self, cast: [Use], staff: Wall, now: Int) {
  size = F64(@bodies.side)
  (left, top) = head_corner(size)
  @bodies.keep(Map.of(cast, use => (use.body, use.seat)), (pen, seat) => {
    figure.draw_body(pen, size, staff.at(seat), now)
  })

  @heads.keep(Map.of(cast, use => (use.head, use.seat)), (pen, seat) => {
    pen.translate(-left, -top)
    figure.draw_head(pen, size, figure.head_of(seat), staff.at(seat).facing(now))
  })
}

fn Crowd.copy_to(self, pen: Pen, cast: [Use]) {
  size = F64(@bodies.side)
  (left, top) = head_corner(size)
  stretch = @tile.round() / size
  for use in cast { @bodies.copy_to(pen, use.body, use.x, use.y, stretch) }
  for use in cast {
    @heads.copy_to(pen, use.head, use.x + left * stretch, use.y + top * stretch, stretch)
  }
}

fn cast_of(staff: Wall, now: Int, place: Layout, size: Int) -> List<Use> {
  claim every use in result { use.body == key_for(staff.at(use.seat), now, size) }

  (angle_step, arm_step) = steps_at(size)
  var cast = List<Use>()
  for row in place.down.first..place.down.end {
    for column in place.across.first..place.across.end {
      seat = place.grid.occupant(staff, column, row) else continue
      person = staff.at(seat)
      angle = person.facing(now) / angle_step
      head = figure.head_of(seat)
      (x, y) = (place.across.edge(column).round(), place.down.edge(row).round())
      body_key = key_of_body(angle, person.load, person.phase(now), arm_step)
      head_key = key_of(angle / 4, 1 + Int(head.haircut), head.skin, head.hair)
      cast.push(Use { seat, body: body_key, head: head_key, x, y })
    }
  }

  cast
}

// Poses count as alike if they're less than about a pixel apart. These are how far that is in the
// angle and in the arms.
fn steps_at(size: Int) -> (Int, Int) { (spin.full_turn / (3 * size), max(160 / size, 1)) }

// A body's sprite is chosen by that person's own pose, at this tick.
spec fn key_for(person: Employee, now: Int, size: Int) -> Int {
  (angle_step, arm_step) = steps_at(size)
  if angle_step == 0 { return 0 }
  key_of_body(person.facing(now) / angle_step, person.load, person.phase(now), arm_step)
}

fn key_of_body(angle: Int, load: Load, phase: Phase, arm_step: Int) -> Int {
  key_of(angle, 0, Int(load), spin.ticks_pulled(phase).ceil_div(arm_step))
}

spec data Pose { angle: u32, load: Load, phase: Phase }

// At no zoom does someone who's tucking share a sprite with someone whose arms are right out.
pub proof fn only_like_poses_share_a_sprite(a: Pose, b: Pose, arm_step: Size) {
  require arm_step >= 1
  require key_of_body(a.angle, a.load, a.phase, arm_step)
    == key_of_body(b.angle, b.load, b.phase, arm_step)
  claim a.angle == b.angle and a.load == b.load and (a.phase == 0) == (b.phase == 0)
  claim (spin.ticks_pulled(a.phase) - spin.ticks_pulled(b.phase)).abs() < arm_step
}

// All but the angle are below 32.
fn key_of(angle: Int, kind: Int, first: Int, second: Int) -> Int {
  ((angle * 32 + kind) * 32 + first) * 32 + second
}
