// The canvas that shows the wall.
import browser
import icons { Icon }
import extra/gestures
import ./grip
import ./hand
import ./keyboard
import ./office
import ./pad
import ./paint/crowd { Crowd }
import ./paint/dissolve { Dissolve }
import ./paint/layout { Layout }
import ./paint/marks
import ./paint/sheet
import ./paint/tiles { Tiler }
import ./rules/brush
import ./viewer

live pointed_cell = brush.cell_at(viewer.pointer)
live footprint = pad.footprint(@pointed_cell).pods()

fn animate(canvas: HTMLCanvasElement) {
  measure(canvas)
  ResizeObserver(_ => measure(canvas)).observe(canvas)
  pen = sheet.pen_of(canvas)
  tiler = Tiler()
  var figures = Crowd()
  var fade = Dissolve()
  loop {
    frame_ms = await Window.next_frame()
    place = Layout(viewer.shown, viewer.eye, min(window.device_pixel_ratio, 2.0))
    fade.watch(pen, viewer.filter, frame_ms)
    wipe(pen, place.pixel_ratio)
    tiler.paint(pen, office.staff, office.now, place)
    figures.paint(pen, office.staff, office.now, place)
    fade.paint(pen, frame_ms)
    if viewer.is_pointing and grip.can_draw { marks.outline_pods(pen, @footprint, place) }
    marks.frame_tile(pen, viewer.pointed_tile, place, is_cursor: viewer.pointing == :keys)
  }
}

fn wipe(pen: sheet.Pen, pixel_ratio: F64) {
  width = (viewer.eye.width * pixel_ratio).round().to_int_clamped(1)
  height = (viewer.eye.height * pixel_ratio).round().to_int_clamped(1)
  sheet.fit_screen(pen, width, height)
  pen.clear_rect(0, 0, width, height)
}

fn measure(canvas: HTMLCanvasElement) {
  box = canvas.get_bounding_client_rect()
  viewer.fit(box.width, box.height)
}

pub view Stage() {
  <div class="stage">
    <canvas
      id="wall"
      role="application"
      aria-label="The wall of staff. The arrow keys point, and Space presses."
      tabindex="0"
      class.can-draw={grip.can_draw}
      on.mount={await animate(element)}
      on.pointerdown={hand.land(event)}
      on.pointermove={hand.move(event)}
      on.pointerup={hand.lift(event)}
      on.pointercancel={hand.cancel(event)}
      on.pointerleave={hand.leave(event)}
      on.keydown={keyboard.press(event)}
      on.keyup={if event.key is " " | "Enter" { keyboard.release() }}
      on.blur={keyboard.release()}
      on.contextmenu={event.prevent_default()}
      on.wheel.prevent={viewer.follow(gestures.wheel(event, always_zooms: true))}
    ></canvas>
    <CameraButtons/>
  </div>
}

view CameraButtons() {
  <div class="camera">
    <button class="ghost small" on.click={viewer.toggle_close_up()}>
      if viewer.is_close {
        <Icon name={icons.grid_3x3}/>"Step back"
      } else {
        <Icon name={icons.scan_face}/>"Meet the staff"
      }
    </button>
    <IconButton
      label="Zoom out"
      icon={icons.minus}
      disabled={not viewer.can_zoom_out}
      on.click={viewer.zoom_by(0.5)}
    />
    <IconButton
      label="Zoom in"
      icon={icons.plus}
      disabled={not viewer.can_zoom_in}
      on.click={viewer.zoom_by(2.0)}
    />
    <PauseButton/>
    <HurryButton/>
  </div>
}

view PauseButton() {
  <IconButton
    label={if office.is_paused { "Resume" } else { "Pause" }}
    icon={if office.is_paused { icons.play } else { icons.pause }}
    on.click={office.set_paused(not office.is_paused)}
  />
}

view HurryButton() {
  <IconButton
    label="Hurry"
    icon={icons.fast_forward}
    disabled={not office.can_hurry}
    aria-pressed={office.is_hurrying}
    on.click={office.toggle_hurry()}
  />
}

view IconButton(label: Str, icon: icons.Drawing, ...button) {
  <button class="ghost small icon" aria-label={label} data-tip={label} ...>
    <Icon name={icon}/>
  </button>
}
