// The Pause button, from the page's side.
import test_tabs { wait }
import ./helpers { click_seat, color_at_seat, open_office }

with test_tabs

test "a pause holds the wall still until a memo is sent" {
  set_time_limit(120s)
  tab = open_office()
  tab.click("Pause")
  wait(400ms)
  held = color_at_seat(tab, 1, 1)
  wait(2s)
  expect color_at_seat(tab, 1, 1) == held and tab.is_visible("Resume")
  click_seat(tab, 30, 30)
  wait(1s)
  expect color_at_seat(tab, 1, 1) != held and tab.is_visible("Pause")
}
