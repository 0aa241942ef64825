// The canvas that shows the wall.
import browser
import extra/gestures
import ./drawing
import ./hand
import ./office
import ./paint/crowd
import ./paint/layout { Layout }
import ./paint/marks
import ./paint/sheet
import ./paint/tiles { Tiler }
import ./rules/brush
import ./viewer

live pointed_cell = brush.cell_at(viewer.pointer)
live footprint = drawing.footprint(@pointed_cell)

fn animate(canvas: HTMLCanvasElement) {
  measure(canvas)
  ResizeObserver(_ => measure(canvas)).observe(canvas)
  pen = sheet.pen_of(canvas)
  tiler = Tiler()
  sprites = sheet.spare(1, 1)
  loop {
    ratio = min(window.device_pixel_ratio, 2.0)
    (width, height) = (viewer.eye.width * ratio, viewer.eye.height * ratio)
    sheet.resize(pen, width.round().to_int_clamped(1), height.round().to_int_clamped(1))
    pen.clear_rect(0, 0, canvas.width, canvas.height)
    place = Layout(viewer.shown, viewer.eye, ratio)
    tiler.paint(pen, office.staff, office.now, place)
    crowd.paint(pen, sprites, office.staff, office.now, place)
    if viewer.is_pointing { marks.outline_pods(pen, @footprint, place) }
    marks.frame_tile(pen, viewer.pointed_tile, place)
    _ = await Window.next_frame()
  }
}

fn measure(canvas: HTMLCanvasElement) {
  box = canvas.get_bounding_client_rect()
  viewer.fit(box.width, box.height)
}

pub view Stage() {
  <div class="stage">
    <canvas
      id="wall"
      role="img"
      aria-label="The wall"
      class.can-write={hand.can_write}
      on.mount={await animate(element)}
      on.pointerdown={hand.press(event)}
      on.pointermove={hand.move(event)}
      on.pointerup={hand.lift(event)}
      on.pointercancel={hand.cancel(event)}
      on.pointerleave={viewer.stop_pointing()}
      on.contextmenu={event.prevent_default()}
      on.wheel.prevent={viewer.follow(gestures.wheel(event, always_zooms: true))}
    ></canvas>
  </div>
}
