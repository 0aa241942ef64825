// A stroke inks only where it was taken.
import test_tabs { BrowserTab, css, wait }
import ./helpers { dab, ferns, open_for_ferns, point, saved_wall, spot, wall }

with test_tabs

// Where the middle of a pod is on the canvas, while the whole wall is in view.
fn pod(tab: BrowserTab, column: Int, row: Int) -> (F64, F64) {
  spot(tab, column * 3 + 1, row * 3 + 1)
}

type Input = mouse | finger

fn put_down(tab: BrowserTab, input: Input, place: (F64, F64)) {
  if input == :finger { return tab.finger_down(wall, place.0, place.1) }
  tab.point_at(wall, place.0, place.1)
  tab.pointer_down()
}

fn slide(tab: BrowserTab, input: Input, place: (F64, F64)) {
  if input == :finger { return tab.finger_move(wall, place.0, place.1) }
  tab.point_at(wall, place.0, place.1)
}

fn lift(tab: BrowserTab, input: Input) {
  if input == :finger { tab.finger_up() } else { tab.pointer_up() }
}

test "a zoom with the button down ends the stroke, as one Undo, and the next press draws" {
  set_time_limit(120s)
  tab = open_for_ferns()
  (x, y) = pod(tab, 40, 20)
  put_down(tab, :mouse, pod(tab, 20, 20))
  slide(tab, :mouse, (x, y))
  if each(true, false) { tab.press("+") } else { tab.scroll_by(wall, 0.0, -300.0) }
  wait(1s)
  slide(tab, :mouse, (x, y + 100.0))
  lift(tab, :mouse)
  expect ferns(tab) == [(1, 121)] and tab.is_enabled("Zoom out")
  tab.click("Undo")
  expect saved_wall(tab).is_blank()
  tab.click(wall)
  expect ferns(tab) == [(1, 21)]
}

test "a press that draws stops Step back where it is" {
  set_time_limit(120s)
  input = each(Input.mouse, Input.finger)
  tab = open_for_ferns()
  tab.click("Meet the staff")
  wait(3s)
  tab.click("Step back")
  wait(500ms)
  box = tab.bounding_box(wall)
  put_down(tab, input, (box.width / 2.0, box.height / 2.0))
  wait(2s)
  slide(tab, input, (box.width / 2.0 + 1.0, box.height / 2.0))
  lift(tab, input)
  expect ferns(tab) == [(1, 21)] and tab.is_enabled("Zoom out")
}

test "a stroke by keyboard goes on as the camera follows the arrows" {
  set_time_limit(120s)
  tab = open_for_ferns()
  tab.click("Show only potted ferns")
  point(tab, 61, 61)
  tab.press("m")
  wait(2s)
  tab.focus(wall)
  tab.key_down("space")
  for _ in 0..2 { tab.press("shift+right") }
  tab.key_up("space")
  expect ferns(tab) == [(1, 121)]
}
