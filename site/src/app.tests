import test_tabs { css, wait }
import ./helpers { color_at_seat, ferns_and_coffee, is_same_glaze, open_office, wall }

with test_tabs

test "the wall changes color in unison, and comes round in fifteen seconds" {
  set_time_limit(120s)
  tab = open_office()
  at_first = color_at_seat(tab, 1, 1)
  expect at_first.a == 255 and is_same_glaze(at_first, color_at_seat(tab, 397, 247))
  wait(5s)
  expect not is_same_glaze(at_first, color_at_seat(tab, 1, 1))
  expect is_same_glaze(color_at_seat(tab, 1, 1), color_at_seat(tab, 397, 247))
  wait(10s)
  expect is_same_glaze(at_first, color_at_seat(tab, 1, 1))
}

test "the page fits a small phone, and the wall stays put as the guidance changes" {
  set_time_limit(120s)
  tab = open_office()
  tab.resize(340, 700)
  wait(400ms)
  expect not tab.overflows_horizontally(css("html"))
  place = tab.bounding_box(wall)
  tab.tap(wall)
  expect tab.bounding_box(wall) == place
}

test "nothing that a restless visitor does makes it panic" {
  set_time_limit(120s)
  open_office(saved: none).run_random_steps(40)
}

test "at 1280 by 800, the page fits and the whole wall is at least 850 pixels wide" {
  set_time_limit(120s)
  tab = open_office(address: each("/", ferns_and_coffee()))
  canvas = tab.bounding_box(wall)
  expect min(canvas.width, canvas.height * 400.0 / 250.0) >= 850.0
  expect tab.bounding_boxes(css("html, button")).all(box => box.y + box.height <= 800.0)
  expect not tab.overflows_horizontally(css("html"))
}
