// The enamel: a glaze for each tile, and then the gloss and the grout.
import browser
import /site/src/rules/scatter { scatter }
import /site/src/rules/seating
import /site/src/rules/wall { Wall }
import ./glaze
import ./layout { Layout, ramp }
import ./sheet { Pen }

const gloss_size = 256

// `mosaic` has one pixel for each tile, and is stretched over the screen.
pub type Tiler { mosaic: Pen, pixels: ImageData, gloss: CanvasPattern }

pub fn Tiler.new() -> Tiler {
  mosaic = sheet.spare(seating.columns, seating.rows)
  Tiler { mosaic, pixels: mosaic.create_image_data(seating.columns, seating.rows), gloss: gloss() }
}

pub fn Tiler.paint(self, pen: Pen, staff: Wall, now: Int, place: Layout) {
  Layout { across, down, .. } = place
  @pixels.data.update((edit bytes) => glaze_pixels(edit bytes, staff, now, place))
  @mosaic.put_image_data(@pixels, 0, 0)
  pen.image_smoothing_enabled = false
  pen.draw_image(
    @mosaic.canvas,
    across.origin,
    down.origin,
    F64(seating.columns) * place.tile,
    F64(seating.rows) * place.tile,
  )
  pen.image_smoothing_enabled = true
  @paint_gloss(pen, place)
  paint_grout(pen, place, 1)
  if place.grid.span == 1 { paint_grout(pen, place, seating.pod_side) }
}

fn glaze_pixels(edit bytes: [u8], staff: Wall, now: Int, place: Layout) {
  bytes.fill(0)
  for row in place.down.first..place.down.end {
    for column in place.across.first..place.across.end {
      seat = place.grid.occupant(staff, column, row) else continue
      color = glaze.tile(staff.at(seat).facing(now), scatter(seat, 1, glaze.shade_count))
      at = (row * seating.columns + column) * 4
      bytes[at] = color.red
      bytes[at + 1] = color.green
      bytes[at + 2] = color.blue
      bytes[at + 3] = 255
    }
  }
}

// Draws a line after every `step` tiles. Lines that are too close would shimmer, so they fade out.
fn paint_grout(pen: Pen, place: Layout, step: Int) {
  Layout { across, down, .. } = place
  strength = ramp(place.tile * F64(step), 3.5, 12.0)
  if strength == 0.0 { return }
  width = max((place.tile / 36.0).round(), 1.0)
  pen.fill_style = "rgb(255 253 246 / {0.55 * strength})"
  for column in across.first.ceil_div(step) * step..across.end by step {
    pen.fill_rect((across.edge(column) - width / 2.0).round(), down.start(), width, down.length())
  }

  for row in down.first.ceil_div(step) * step..down.end by step {
    pen.fill_rect(across.start(), (down.edge(row) - width / 2.0).round(), across.length(), width)
  }
}

fn Tiler.paint_gloss(self, pen: Pen, place: Layout) {
  Layout { across, down, .. } = place
  strength = ramp(place.tile, 9.0, 18.0)
  if strength == 0.0 { return }
  scale = place.tile / F64(gloss_size)
  @gloss.set_transform(a: scale, d: scale, e: across.origin, f: down.origin)
  pen.global_alpha = strength
  pen.fill_style = @gloss
  pen.fill_rect(across.start(), down.start(), across.length(), down.length())
  pen.global_alpha = 1
}

// The light on one slightly domed tile, which comes from the top left.
fn gloss() -> CanvasPattern {
  pen = sheet.spare(gloss_size, gloss_size)
  pen.scale(gloss_size, gloss_size)
  dome = pen.create_radial_gradient(0.25, 0.2, 0.0, 0.42, 0.4, 0.85)
  dome.add_color_stop(0.0, "rgb(255 255 255 / 0.42)")
  dome.add_color_stop(0.55, "rgb(255 255 255 / 0)")
  dome.add_color_stop(0.6, "rgb(40 30 60 / 0)")
  dome.add_color_stop(1.0, "rgb(40 30 60 / 0.16)")
  pen.fill_style = dome
  pen.fill_rect(0, 0, 1, 1)
  pen.stroke_style = "rgb(255 255 255 / 0.6)"
  pen.line_width = 0.025
  pen.line_cap = :round
  pen.stroke(Path2D("M 0.075 0.24 V 0.15 Q 0.075 0.075 0.15 0.075 H 0.3"))
  pen.create_pattern(pen.canvas, "repeat") else panic("a canvas can be a pattern")
}
