import test_tabs { css, role, wait }
import ./helpers { color_of, drag_along, open_office, out_of_step, point, settle, wall }

with test_tabs

test "meeting the staff flies to whoever is pointed at, and stepping back shows everyone" {
  set_time_limit(120s)
  tab = open_office()
  expect tab.is_disabled("Zoom out")
  point(tab, 100, 50)
  tab.press("m")
  wait(2s)
  box = tab.bounding_box(wall)
  tab.point_at(wall, box.width / 2.0 + 120.0, box.height / 2.0)
  expect tab.is_visible("Employee 20,102")
  tab.click("Step back")
  wait(2s)
  expect tab.is_disabled("Zoom out") and tab.is_visible("Meet the staff")
}

test "the keyboard can point and draw, and a stroke ends when the focus leaves" {
  set_time_limit(120s)
  tab = open_office()
  point(tab, 30, 30)
  tab.focus(wall)
  tab.key_down("space")
  tab.press("shift+right")
  tab.press("shift+right")
  expect tab.is_visible("Employee 12,051")
  tab.focus("Size")
  tab.key_up("space")
  for _ in 0..3 { tab.press_in(wall, "shift+right") }
  settle(tab)
  expect [30, 50, 80].map(column => out_of_step(tab, column, 30)) == [9, 9, 0]
  tab.press("ctrl+z")
  expect tab.is_disabled("Undo")
  tab.press("[")
  expect tab.texts(css(".filters [aria-pressed=true] b")) == ["Ferns"]
}

test "a pause holds the wall still until a memo is sent" {
  set_time_limit(120s)
  tab = open_office()
  tab.click("Pause")
  wait(400ms)
  held = color_of(tab, 1, 1)
  wait(2s)
  expect color_of(tab, 1, 1) == held and tab.is_visible("Resume")
  drag_along(tab, [(30, 30)])
  wait(1s)
  expect color_of(tab, 1, 1) != held and tab.is_visible("Pause")
}

test "the handbook opens and closes" {
  set_time_limit(120s)
  tab = open_office()
  tab.click("Handbook")
  expect tab.has_text(role(:dialog), "Next filter")
  tab.click("Noted")
  expect not tab.is_visible(role(:dialog))
}

test "the keys zoom in and out" {
  set_time_limit(120s)
  tab = open_office()
  tab.press("+")
  wait(1s)
  expect tab.is_enabled("Zoom out")
  tab.press("-")
  wait(1s)
  expect tab.is_disabled("Zoom out")
}
