// The canvas that shows the wall.
import browser
import extra/gestures
import ./office
import ./paint/crowd
import ./paint/layout { Layout }
import ./paint/sheet
import ./paint/tiles { Tiler }
import ./rules/grid { Grid }
import ./viewer

fn animate(canvas: HTMLCanvasElement) {
  measure(canvas)
  ResizeObserver(_ => measure(canvas)).observe(canvas)
  pen = sheet.pen_of(canvas)
  tiler = Tiler()
  sprites = sheet.spare(1, 1)
  loop {
    ratio = min(window.device_pixel_ratio, 2.0)
    (width, height) = (viewer.eye.width * ratio, viewer.eye.height * ratio)
    sheet.resize(pen, width.round().to_int_clamped(1), height.round().to_int_clamped(1))
    pen.clear_rect(0, 0, canvas.width, canvas.height)
    place = Layout(Grid(:all_staff), viewer.eye, ratio)
    tiler.paint(pen, office.staff, office.now, place)
    crowd.paint(pen, sprites, office.staff, office.now, place)
    _ = await Window.next_frame()
  }
}

fn measure(canvas: HTMLCanvasElement) {
  box = canvas.get_bounding_client_rect()
  viewer.fit(box.width, box.height)
}

pub view Stage() {
  <div class="stage">
    <canvas
      id="wall"
      role="img"
      aria-label="The wall"
      on.mount={await animate(element)}
      on.wheel.prevent={viewer.follow(gestures.wheel(event, always_zooms: true))}
    ></canvas>
  </div>
}
