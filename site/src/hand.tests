// Which presses draw, and that a stroke inks only where it was taken.
import test_tabs { BrowserTab, css, wait }
import ./helpers {
  Input, Pixel, click_pixel, click_pod, drag_through_pods, drag_through_seats, ferns, lift_off,
  open_file, open_for_ferns, open_office, out_of_step_around_seat, pixel_of_pod, pixel_of_seat,
  point_at_pod, point_at_seat, put_down, saved_wall, settle, slide_to, wall,
}

with test_tabs

// A finger doesn't move the focus, and the To field would keep the keys for itself.
fn start_stroke(tab: BrowserTab, input: Input, pixel: Pixel) {
  tab.focus(wall)
  put_down(tab, input, pixel)
}

test "a zoom with the button down ends the stroke, as one Undo, and the next press draws" {
  set_time_limit(120s)
  tab = open_for_ferns()
  (x, y) = pixel_of_pod(tab, 40, 20)
  start_stroke(tab, :mouse, pixel_of_pod(tab, 20, 20))
  slide_to(tab, :mouse, (x, y))
  if each(true, false) { tab.press("+") } else { tab.scroll_by(wall, 0.0, -300.0) }
  wait(1s)
  slide_to(tab, :mouse, (x, y + 100.0))
  lift_off(tab, :mouse)
  expect ferns(tab) == [(1, 121)] and tab.is_enabled("Zoom out")
  tab.click("Undo")
  expect saved_wall(tab).is_blank()
  tab.click(wall)
  expect ferns(tab) == [(1, 21)]
}

test "a press that draws stops Step back where it is" {
  set_time_limit(120s)
  input = each(Input.mouse, Input.finger)
  tab = open_for_ferns()
  tab.click("Meet the staff")
  wait(3s)
  tab.click("Step back")
  wait(500ms)
  box = tab.bounding_box(wall)
  start_stroke(tab, input, (box.width / 2.0, box.height / 2.0))
  wait(2s)
  slide_to(tab, input, (box.width / 2.0 + 1.0, box.height / 2.0))
  lift_off(tab, input)
  expect ferns(tab) == [(1, 21)] and tab.is_enabled("Zoom out")
}

test "a stroke by keyboard goes on as the camera follows the arrows" {
  set_time_limit(120s)
  tab = open_for_ferns()
  tab.click("Show only potted ferns")
  point_at_pod(tab, 20, 20)
  tab.press("m")
  wait(2s)
  tab.focus(wall)
  tab.key_down("space")
  for _ in 0..2 { tab.press("shift+right") }
  tab.key_up("space")
  expect ferns(tab) == [(1, 121)]
}

// What may happen to the view in the middle of a stroke, and whether that moves the wall.
table Upset       | moves_wall: Bool {
  zoom_key        | true
  wheel           | true
  close_up        | true
  there_and_back  | true
  window_resized  | true
  page_scrolled   | true
  zoom_key_at_end | false
  wheel_at_end    | false
  filter          | false
}

fn upset(tab: BrowserTab, kind: Upset) {
  match kind {
    :zoom_key => tab.press("+")
    :wheel => tab.scroll_by(wall, 0.0, -20.0)
    :close_up => tab.press("m")
    :there_and_back => for turn in [-300.0, 600.0] { tab.scroll_by(wall, 0.0, turn) }
    :window_resized => tab.resize(760, 640)
    :page_scrolled => tab.focus("Pictures")
    :zoom_key_at_end => tab.press("-")
    :wheel_at_end => tab.scroll_by(wall, 0.0, 300.0)
    :filter => tab.press("]")
  }

  wait(600ms)
}

test "whatever moves the wall ends a stroke there, and whatever doesn't lets it go on" {
  set_time_limit(300s)

  // A finger's first 300 ms are held back.
  (input, held) = each((Input.mouse, 0ms), (Input.finger, 0ms), (Input.finger, 400ms))
  tab = open_for_ferns()
  tab.set_reduced_motion(true)
  for kind in Upset.all {
    tab.resize(800, 640)
    tab.hover(css("h1"))
    while tab.is_enabled("Zoom out") { tab.scroll_by(wall, 0.0, 300.0) }
    wait(200ms)
    (start, middle, end) =
      (pixel_of_pod(tab, 20, 70), pixel_of_pod(tab, 40, 70), pixel_of_pod(tab, 50, 70))

    // The wheel turns wherever the mouse is.
    tab.point_at(wall, middle.0, middle.1)
    start_stroke(tab, input, start)
    slide_to(tab, input, middle)
    wait(held)
    upset(tab, kind)
    slide_to(tab, input, end)
    lift_off(tab, input)
    expect (kind, ferns(tab)) == (kind, [(1, if kind.moves_wall { 121 } else { 171 })])
    tab.click("Undo")
    expect tab.is_disabled("Undo") and tab.is_disabled("Shred all")
  }
}

test "arrows that pan the view end the mouse's stroke, which then doesn't drag the wall" {
  set_time_limit(120s)
  tab = open_for_ferns()
  tab.click("Meet the staff")
  wait(2s)
  start_stroke(tab, :mouse, (300.0, 300.0))
  tab.press("shift+right")
  expect tab.is_enabled("Undo")
  employees = [300.0, 600.0].map(x => {
    slide_to(tab, :mouse, (x, 300.0))
    open_file(tab).employee
  })

  lift_off(tab, :mouse)
  expect ferns(tab) == [(1, 21)] and employees[0] != employees[1]
}

test "a finger that has only rested draws nothing once the view has moved" {
  set_time_limit(120s)
  tab = open_for_ferns()
  start_stroke(tab, :finger, pixel_of_pod(tab, 20, 20))
  upset(tab, :zoom_key)
  if each(true, false) { slide_to(tab, :finger, pixel_of_pod(tab, 40, 20)) }
  lift_off(tab, :finger)
  expect saved_wall(tab).is_blank()
}

test "a mouse that hovers doesn't pull a finger's stroke, with an ink or with Eraser" {
  set_time_limit(120s)
  is_erasing = each(false, true)
  tab = open_for_ferns()
  if is_erasing {
    tab.click("Fill")
    click_pod(tab, 5, 5)
    for choice in ["Brush", "Eraser"] { tab.click(choice) }
  }

  start_stroke(tab, :finger, pixel_of_pod(tab, 20, 20))
  wait(500ms)
  slide_to(tab, :finger, pixel_of_pod(tab, 30, 20))
  slide_to(tab, :mouse, pixel_of_pod(tab, 100, 70))
  slide_to(tab, :finger, pixel_of_pod(tab, 40, 20))
  lift_off(tab, :finger)
  expect ferns(tab) == [(1, if is_erasing { 10_918 } else { 121 })]
}

test "a mouse that hovers doesn't pull a stroke that Space began" {
  set_time_limit(120s)
  tab = open_for_ferns()
  tab.click("Show only potted ferns")
  slide_to(tab, :mouse, pixel_of_pod(tab, 20, 20))
  tab.focus(wall)
  tab.key_down("space")
  slide_to(tab, :mouse, pixel_of_pod(tab, 100, 70))
  for _ in 0..5 { tab.press("right") }
  tab.key_up("space")
  by_keys = saved_wall(tab)
  expect ferns(tab) == [(1, 46)]
  tab.click("Undo")
  drag_through_pods(tab, [(20, 20), (25, 20)])
  expect saved_wall(tab) == by_keys
}

type Writer = mouse | finger | keys

// What can be done in the middle of a stroke by something that didn't begin it.
type Meddling = hover | leave_and_zoom | drag_in_and_lift | arrows | enter | tap_beside_wall

table meddlers(writer: Writer) -> List<Meddling> {
  :mouse  => [:arrows, :enter, :tap_beside_wall]
  :finger => [:hover, :drag_in_and_lift, :arrows, :enter]
  :keys   => [:hover, :leave_and_zoom]
}

fn meddle(tab: BrowserTab, kind: Meddling) {
  match kind {
    :hover => slide_to(tab, :mouse, pixel_of_pod(tab, 100, 70))
    :leave_and_zoom => {
      tab.hover(css("h1"))
      for key in ["m", "m"] {
        tab.press(key)
        wait(600ms)
      }
    }
    :drag_in_and_lift => {
      tab.hover(css("h1"))
      tab.pointer_down()
      slide_to(tab, :mouse, pixel_of_pod(tab, 100, 70))
      tab.pointer_up()
      tab.focus(wall)
    }
    :arrows => tab.press("shift+down")
    :enter => tab.press("enter")
    :tap_beside_wall => tab.tap(css("h1"))
  }
}

test "whatever began a stroke, nothing else steers it or cuts it short" {
  set_time_limit(300s)
  writer = Writer.all[each(0..3)]
  input = if writer == :finger { Input.finger } else { Input.mouse }
  tab = open_for_ferns()
  tab.set_reduced_motion(true)
  tab.click("Show only potted ferns")
  drag_through_pods(tab, [(20, 20), (40, 20)])
  undisturbed = saved_wall(tab)
  for kind in meddlers(writer) {
    tab.click("Undo")
    expect saved_wall(tab).is_blank()
    if writer == :keys {
      slide_to(tab, :mouse, pixel_of_pod(tab, 20, 20))
      tab.focus(wall)
      tab.key_down("space")
    } else {
      start_stroke(tab, input, pixel_of_pod(tab, 20, 20))
    }

    for column in [30, 40] {
      meddle(tab, kind)
      if writer == :keys {
        tab.press("shift+right")
      } else {
        slide_to(tab, input, pixel_of_pod(tab, column, 20))
      }
    }

    if writer == :keys { tab.key_up("space") } else { lift_off(tab, input) }
    expect (kind, ferns(tab)) == (kind, [(1, 121)]) and saved_wall(tab) == undisturbed
  }
}

test "moving the wall sends no memo" {
  set_time_limit(120s)
  tab = open_office()
  tab.key_down("shift")
  drag_through_seats(tab, [(30, 30), (60, 30)])
  tab.key_up("shift")
  tab.finger_down(wall, 300.0, 300.0)
  tab.finger_down(wall, 340.0, 300.0, finger: 2)
  tab.finger_move(wall, 600.0, 300.0, finger: 2)
  tab.finger_up(finger: 2)
  tab.finger_move(wall, 200.0, 200.0)
  tab.finger_up()
  tab.click("Look")
  drag_through_seats(tab, [(30, 30), (60, 30)])
  expect tab.is_disabled("Undo")
}

test "a finger draws, and an interrupted stroke is kept as one step" {
  set_time_limit(120s)
  tab = open_office()
  (x, y) = pixel_of_seat(tab, 30, 30)
  tab.finger_down(wall, x, y)
  tab.finger_move(wall, pixel_of_seat(tab, 90, 30).0, y)
  tab.cancel_touch()
  point_at_seat(tab, 150, 30)
  settle(tab)
  expect [30, 90, 150].map(column => out_of_step_around_seat(tab, column, 30)) == [9, 9, 0]
  tab.click("Undo")
  wait(400ms)
  expect out_of_step_around_seat(tab, 30, 30) == 0 and tab.is_disabled("Undo")
  tab.tap(wall)
  expect tab.is_enabled("Undo")
}

test "a click with the right button fills nothing" {
  set_time_limit(120s)
  tab = open_for_ferns()
  tab.click("Fill")
  point_at_pod(tab, 30, 20)
  tab.right_click(wall)
  expect saved_wall(tab).is_blank() and tab.is_disabled("Undo")
}

test "a finger's tap on the wall ends the mouse's stroke, and draws nothing" {
  set_time_limit(120s)
  tab = open_for_ferns()
  drag_through_pods(tab, [(20, 20), (40, 20)])
  line = saved_wall(tab)
  tab.click("Undo")
  put_down(tab, :mouse, pixel_of_pod(tab, 20, 20))
  slide_to(tab, :mouse, pixel_of_pod(tab, 40, 20))
  click_pixel(tab, pixel_of_pod(tab, 100, 70), input: :finger)
  slide_to(tab, :mouse, pixel_of_pod(tab, 40, 60))
  lift_off(tab, :mouse)
  expect ferns(tab) == [(1, 121)] and saved_wall(tab) == line
}
