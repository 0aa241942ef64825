// Just enough 3D to turn a model on the spot. A model is measured in meters, with y up and z toward
// its front, and is seen from a little above.
import browser
import math { pi, tau }
import ./sheet { Pen }

const tilt = 0.48
const tilt_sine = tilt.sin()
const tilt_cosine = tilt.cos()
const ink = "#33303d"
const ink_width = 0.014

pub data Spot { x: F64, y: F64, z: F64 }

pub fn at(x: F64, y: F64, z: F64) -> Spot { Spot { x, y, z } }

pub type Shape =
  | ball(middle: Spot, radius: F64)
  | rod(joints: List<Spot>, radius: F64)
  | drum(base: Spot, base_radius: F64, top_radius: F64, height: F64)
  | block(base: Spot, size: Spot)
  | leaf(root: Spot, bend: Spot, tip: Spot)
  // These two are painted on the front of something, and can't be seen from behind.
  | dot(middle: Spot, radius: F64)
  | patch(corners: List<Spot>)

pub data Solid { color: Text, shape: Shape }

pub fn solid(color: Str, take shape: Shape) -> Solid { Solid { color, shape } }

// A model's parts are drawn from the furthest to the nearest, and a part's solids in their order.
// Solids are placed relative to their part's origin.
pub data Part { origin: Spot, solids: List<Solid> }

type Turntable { pen: Pen, sine: F64, cosine: F64, is_outlined: Bool }

// The pen has to be scaled to meters. At 0 radians the model faces the screen.
pub fn draw(pen: Pen, take parts: List<Part>, radians: F64, is_outlined: Bool) {
  stand = Turntable { pen, sine: radians.sin(), cosine: radians.cos(), is_outlined }
  pen.line_cap = :round
  pen.line_join = :round
  parts.sort_with((a, b) => stand.nearness(a.origin) < stand.nearness(b.origin))
  for part in parts {
    (x, y) = stand.project(part.origin)
    pen.translate(x, y)
    for piece in part.solids { stand.draw_solid(piece) }
    pen.translate(-x, -y)
  }
}

fn Turntable.forward(self, spot: Spot) -> F64 { spot.z * @cosine - spot.x * @sine }

fn Turntable.nearness(self, spot: Spot) -> F64 { @forward(spot) * tilt_cosine + spot.y * tilt_sine }

fn Turntable.project(self, spot: Spot) -> (F64, F64) {
  (spot.x * @cosine + spot.z * @sine, @forward(spot) * tilt_sine - spot.y * tilt_cosine)
}

fn Turntable.draw_solid(self, piece: Solid) {
  color = piece.color
  match piece.shape {
    :ball(middle, radius) => {
      @trace_oval(middle, radius, radius)
      @fill(color)
    }
    :rod(joints, radius) => {
      @trace(joints)
      if @is_outlined { @stroke(ink, 2.0 * radius + ink_width) }
      @stroke(color, 2.0 * radius - ink_width)
    }
    :drum(base, base_radius, top_radius, height) =>
      @draw_drum(color, base, base_radius, top_radius, height)
    :block(base, size) => @draw_block(color, base, size)
    :leaf(root, bend, tip) => @draw_leaf(color, root, bend, tip)
    :dot(middle, radius) => if @forward(middle) > 2.0 * radius {
      @trace_oval(middle, radius, radius)
      @tint(color)
    }
    :patch(corners) => if @cosine > 0.0 {
      @trace(corners)
      @tint(color)
    }
  }
}

fn Turntable.draw_drum(
  self,
  color: Str,
  base: Spot,
  base_radius: F64,
  top_radius: F64,
  height: F64,
) {
  top = Spot { ..base, y: base.y + height }
  (x, y) = @project(base)
  @pen.begin_path()
  @pen.ellipse(x, y, base_radius, base_radius * tilt_sine, 0, 0, pi)
  @pen.ellipse(x, y - height * tilt_cosine, top_radius, top_radius * tilt_sine, 0, pi, tau)
  @pen.close_path()
  @fill(color)
  if not @is_outlined { return }
  @trace_oval(top, top_radius, top_radius * tilt_sine)
  @fill("rgb(255 255 255 / 0.2)")
}

fn Turntable.draw_block(self, color: Str, base: Spot, size: Spot) {
  // Of the four upright edges, this finds the nearest and the furthest.
  toward_x = (size.x / 2.0).copysign(-@sine)
  toward_z = (size.z / 2.0).copysign(@cosine)
  (near_x, far_x) = (base.x + toward_x, base.x - toward_x)
  (near_z, far_z) = (base.z + toward_z, base.z - toward_z)
  (low, high) = (base.y, base.y + size.y)
  for (x, z) in [(far_x, near_z), (near_x, far_z)] {
    @trace([at(near_x, low, near_z), at(x, low, z), at(x, high, z), at(near_x, high, near_z)])
    @pen.close_path()
    @fill(color)
  }

  @trace([
    at(near_x, high, near_z),
    at(far_x, high, near_z),
    at(far_x, high, far_z),
    at(near_x, high, far_z),
  ])
  @pen.close_path()
  @tint(color)
  @fill("rgb(255 255 255 / 0.2)")
}

// A frond is a curve with leaflets along it, which shrink toward its tip.
fn Turntable.draw_leaf(self, color: Str, root: Spot, bend: Spot, tip: Spot) {
  (start, pull, end) = (@project(root), @project(bend), @project(tip))
  teeth = if @is_outlined { 14 } else { 2 }
  @pen.begin_path()
  for step in 0..2 * teeth {
    along = 1.0 - F64((step - teeth).abs()) / F64(teeth)
    (from, to) = (between(start, pull, along), between(pull, end, along))
    (x, y) = between(from, to, along)
    sideways = (to.1 - from.1).atan2(to.0 - from.0) + (pi / 2.0).copysign(F64(step - teeth))
    width = (along * pi).sin() * (if step % 2 == 1 { 0.062 } else { 0.028 })
    @pen.line_to(x + width * sideways.cos(), y + width * sideways.sin())
  }

  @tint(color)
}

fn between(from: (F64, F64), to: (F64, F64), share: F64) -> (F64, F64) {
  (from.0 + (to.0 - from.0) * share, from.1 + (to.1 - from.1) * share)
}

fn Turntable.trace(self, spots: [Spot]) {
  @pen.begin_path()
  for spot in spots {
    (x, y) = @project(spot)
    @pen.line_to(x, y)
  }
}

fn Turntable.trace_oval(self, middle: Spot, across: F64, down: F64) {
  (x, y) = @project(middle)
  @pen.begin_path()
  @pen.ellipse(x, y, across, down, 0, 0, tau)
}

fn Turntable.fill(self, color: Str) {
  @tint(color)
  if @is_outlined { @stroke(ink, ink_width) }
}

fn Turntable.tint(self, color: Str) {
  @pen.fill_style = color
  @pen.fill()
}

fn Turntable.stroke(self, color: Str, width: F64) {
  @pen.stroke_style = color
  @pen.line_width = width
  @pen.stroke()
}
