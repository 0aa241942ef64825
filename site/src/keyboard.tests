// Pointing and pressing on the wall by keyboard.
import random
import test_tabs { BrowserTab, css, wait }
import ./helpers {
  click_pod, ferns, open_file, open_for_ferns, open_office, out_of_step_around_seat, pixel_of_seat,
  point_at_seat, saved_wall, settle, wall,
}

with test_tabs

test "the keyboard can point and draw, and a stroke ends when the focus leaves" {
  set_time_limit(120s)
  tab = open_office()
  point_at_seat(tab, 30, 30)
  tab.focus(wall)
  tab.key_down("space")
  tab.press("shift+right")
  tab.press("shift+right")
  expect tab.is_visible("Employee 12,051")
  tab.focus("Size")
  tab.key_up("space")
  for _ in 0..5 { tab.press_in(wall, "shift+right") }
  settle(tab)
  expect [30, 50, 80].map(column => out_of_step_around_seat(tab, column, 30)) == [9, 9, 0]
  tab.press("ctrl+z")
  expect tab.is_disabled("Undo")
  tab.press("[")
  expect tab.texts(css(".filters [aria-pressed=true] b")) == ["Ferns"]
}

// Whether there's a line just to the right of this seat that's darker than any glaze.
fn is_marked(tab: BrowserTab, column: Int, row: Int) -> Bool {
  (x, y) = pixel_of_seat(tab, column, row)
  List.filled_by(10, step => tab.color_at(wall, x + F64(step), y)).any(color => color.g < 130)
}

// The column and row of the tile whose file is open.
fn open_tile(tab: BrowserTab) -> (Int, Int) {
  number = open_file(tab).employee
  span = if tab.attribute("Show everyone", "aria-pressed") == "true" { 1 } else { 3 }
  ((number - 1) % 400 / span, (number - 1) / 400 / span)
}

// This points at two corners of the screen, so it leaves another file open.
fn is_open_tile_in_view(tab: BrowserTab) -> Bool {
  (column, row) = open_tile(tab)
  box = tab.bounding_box(wall)
  tab.point_at(wall, box.width - 1.0, 1.0)
  (right, top) = open_tile(tab)
  tab.point_at(wall, 1.0, box.height - 1.0)
  (left, bottom) = open_tile(tab)
  left <= column <= right and top <= row <= bottom
}

test "a hunter with only a keyboard can see where they're pointing" {
  set_time_limit(120s)
  tab = open_office()
  tab.press_in("Practice hunt", "enter")
  tab.press("]")
  tab.press_in(wall, "shift+left")
  wait(600ms)
  expect is_marked(tab, 169, 124) and not is_marked(tab, 199, 124)
}

test "zooming in doesn't leave the keyboard's pointer behind" {
  set_time_limit(120s)
  tab = open_office()
  for _ in 0..15 { tab.press_in(wall, "shift+left") }
  tab.press("+")
  wait(1s)
  expect open_tile(tab) == (50, 125) and is_open_tile_in_view(tab)
}

test "the keyboard's pointer is marked with every tool, filtered or not" {
  set_time_limit(120s)
  tab = open_office()
  tab.click("Words")
  tab.type("Re", "")
  for filter in ["Show everyone", "Show only staplers"] {
    tab.click(filter)
    for tool in ["Brush", "Stamp", "Words", "Look"] {
      tab.click(tool)
      for key in ["left", "right"] { tab.press_in(wall, key) }
      wait(400ms)
      expect is_marked(tab, 200, 125)
    }
  }
}

test "whatever keys are pressed, the keyboard's pointer ends up on the screen" {
  set_time_limit(300s)
  var dice = random.new(each(0..2))
  keys = "+ + + - m ] 0 shift+left shift+left shift+down shift+up".words().list()
  tab = open_office()
  tab.resize(500, 700)
  for _ in 0..8 {
    tab.press_in(wall, "right")
    for _ in 0..4 {
      tab.press(keys[dice.below(keys.size)])
      wait(200ms * dice.below(4))
    }

    tab.resize(400 + dice.below(200), 300 + dice.below(400))
    wait(2200ms)
    expect is_open_tile_in_view(tab)
  }
}

test "the keyboard presses on the screen, wherever the mouse left the pointer" {
  set_time_limit(120s)
  tab = open_office()
  point_at_seat(tab, 30, 30)
  tab.press("+")
  wait(1s)
  if each(true, false) { tab.hover(css("h1")) }
  tab.press_in(wall, "space")
  expect open_file(tab).memos == 1 and is_open_tile_in_view(tab)
}

test "Space draws in the middle of Step back, and stops it where it is" {
  set_time_limit(120s)
  tab = open_for_ferns()
  click_pod(tab, 66, 41)
  dab = saved_wall(tab)
  tab.click("Undo")
  tab.click("Meet the staff")
  wait(3s)
  tab.click("Step back")
  wait(500ms)
  tab.press_in(wall, "space")
  expect ferns(tab) == [(1, 21)] and saved_wall(tab) == dab
  wait(3s)
  expect tab.is_enabled("Zoom out")
}
