// A click that closes a dialog may be the first half of a double click. The second half, which is
// its echo, lands on whatever was behind the dialog.
import browser

const echo_time = 500ms
const echo_pixels = 30.0

// A click happens where and when its pointer lifts.
var last_lift: PointerEvent? = none
var closing_click: PointerEvent? = none

pub fn hear_lift(event: PointerEvent) { @last_lift = event }

// This covers every dialog, and a click outside one too. It has to hear a click first, since no
// other handler is run once the dialog has gone.
pub fn listen() { document.on_click(click => hear_click(click), capture: true) }

// A click counts until it's known to have closed nothing, since an echo can overtake the wait.
action hear_click(click: MouseEvent) {
  restart if running

  // A key that presses a button sends a click as well, with a count of 0.
  if click.detail == 0 { return }
  dialog = click.target?.as<Element>()?.closest("dialog") else return
  @closing_click = @last_lift
  await sleep(0ms)
  if dialog.is_connected { @closing_click = none }
}

pub fn is_echo(press: PointerEvent) -> Bool {
  click = @closing_click else return false
  (press.time_stamp - click.time_stamp).round() <= F64(echo_time.ms())
    and (press.client_x - click.client_x).hypot(press.client_y - click.client_y) <= echo_pixels
}
