import test_tabs { BrowserTab, TestColor, css, wait }
import ./helpers { click_at, open_phone, saved_wall, wall }

with test_tabs

fn spread_with_second_finger(tab: BrowserTab) {
  tab.finger_down(wall, 200.0, 120.0, finger: 2)
  tab.finger_move(wall, 300.0, 120.0, finger: 2)
  tab.finger_up(finger: 2)
  tab.finger_up()
}

fn slide_and_pinch(tab: BrowserTab) {
  tab.finger_down(wall, 150.0, 120.0)
  tab.finger_move(wall, 110.0, 120.0)
  wait(200ms)
  spread_with_second_finger(tab)
  wait(600ms)
}

test "a pinch whose first finger slides only zooms, with any tool" {
  set_time_limit(120s)
  tab = open_phone()
  tab.click(each("Brush", "Stamp", "Words"))
  slide_and_pinch(tab)
  expect tab.is_enabled("Zoom out") and tab.is_disabled("Undo") and tab.is_disabled("Shred all")
  tab.reload()
  expect tab.is_disabled("Shred all") and saved_wall(tab).is_blank()
}

// The glaze and the file of everyone at some points that a pinch crosses, with the whole wall in
// view.
fn staff_along_pinch(tab: BrowserTab) -> (List<TestColor>, List<List<Text>>) {
  for _ in 0..6 { tab.scroll_by(wall, 0.0, 300.0) }
  places = List.filled_by(8, step => 110.0 + 6.0 * F64(step))
  files = places.map(x => {
    tab.point_at(wall, x, 120.0)
    tab.texts(css("dd"))
  })

  tab.hover(css("h1"))
  wait(400ms)
  (places.map(x => tab.color_at(wall, x, 120.0)), files)
}

test "a pinch leaves a pause, the staff and Redo as they were" {
  set_time_limit(120s)
  tab = open_phone()
  click_at(tab, 150.0, 120.0)
  click_at(tab, 250.0, 60.0)
  both_dabs = saved_wall(tab)
  tab.click("Undo")
  wait(800ms)
  tab.click("Pause")
  before = staff_along_pinch(tab)
  expect before.1.any(file => file[1] != "4.00 rpm")
  slide_and_pinch(tab)
  expect tab.is_visible("Resume") and tab.is_enabled("Zoom out")
  expect staff_along_pinch(tab) == before
  tab.click("Redo")
  expect saved_wall(tab) == both_dabs
}

test "a quick stroke is drawn whole, and so is one that a late second finger ends" {
  set_time_limit(120s)
  tab = open_phone()
  tab.point_at(wall, 100.0, 120.0)
  tab.pointer_down()
  tab.point_at(wall, 160.0, 120.0)
  tab.point_at(wall, 160.0, 180.0)
  tab.pointer_up()
  by_mouse = saved_wall(tab)
  tab.click("Undo")

  tab.finger_down(wall, 100.0, 120.0)
  tab.finger_move(wall, 160.0, 120.0)
  tab.finger_move(wall, 160.0, 180.0)
  if each(true, false) {
    wait(100ms)
    tab.finger_up()
  } else {
    wait(1s)
    expect saved_wall(tab) == by_mouse
    spread_with_second_finger(tab)
    expect tab.is_enabled("Zoom out")
  }

  expect saved_wall(tab) == by_mouse and not by_mouse.is_blank()
  tab.click("Undo")
  wait(600ms)
  expect saved_wall(tab).is_blank() and tab.is_disabled("Undo")
}
