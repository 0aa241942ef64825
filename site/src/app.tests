import test_tabs { wait }
import ./helpers { color_of, is_same_glaze, open_office }

with test_tabs

test "the wall changes color in unison, and comes round in fifteen seconds" {
  tab = open_office()
  at_first = color_of(tab, 1, 1)
  expect at_first.a == 255 and is_same_glaze(at_first, color_of(tab, 397, 247))
  wait(5s)
  expect not is_same_glaze(at_first, color_of(tab, 1, 1))
  expect is_same_glaze(color_of(tab, 1, 1), color_of(tab, 397, 247))
  wait(10s)
  expect is_same_glaze(at_first, color_of(tab, 1, 1))
}
