import test_tabs { BrowserTab, wait }
import ./helpers { open_office, point_at_seat, wall }

with test_tabs

test "meeting the staff flies to whoever is pointed at, and stepping back shows everyone" {
  set_time_limit(120s)
  tab = open_office()
  expect tab.is_disabled("Zoom out")
  point_at_seat(tab, 100, 50)
  tab.press("m")
  wait(2s)
  box = tab.bounding_box(wall)
  tab.point_at(wall, box.width / 2.0 + 120.0, box.height / 2.0)
  expect tab.is_visible("Employee 20,102")
  tab.click("Step back")
  wait(2s)
  expect tab.is_disabled("Zoom out") and tab.is_visible("Meet the staff")
}

test "the keys zoom in and out" {
  set_time_limit(120s)
  tab = open_office()
  tab.press("+")
  wait(1s)
  expect tab.is_enabled("Zoom out")
  tab.press("-")
  wait(1s)
  expect tab.is_disabled("Zoom out")
}

// This leaves the key down.
fn hold(tab: BrowserTab, key: Str, time: Duration, repeat_gap: Duration) {
  tab.key_down(key)
  for _ in 0..time.ms() / repeat_gap.ms() {
    wait(repeat_gap)
    tab.key_repeat(key)
  }
}

test "holding any key that zooms gets where it's going, however fast it repeats" {
  set_time_limit(300s)
  repeat_gap = each(40ms, 100ms)
  tab = open_office()
  tab.resize(1000, 600)
  tab.click("Show only staplers")
  tab.set_frame_rate(30)
  for (key, time, offer) in [
    ("+", 1600ms, "Step back"),
    ("-", 1600ms, "Meet the staff"),
    ("m", 1200ms, "Step back"),
  ] {
    hold(tab, key, time, repeat_gap)
    expect tab.is_visible(offer)
    tab.key_up(key)
  }
}
