// Each test compares a wall that's looked at in every way with a twin that's left alone.
import test_tabs { BrowserTab, TestColor, css, wait }
import ./helpers {
  PersonnelFile, click_seat, color_at_seat, drag_through_seats, hunt_address, open_file,
  open_office, point_at_seat, seats_in_pod, wall,
}
import ./rules/hunt

with test_tabs

type Look = filter | filter_key | wheel | zoom_button | close_up | drag | pinch | arrow | resize

fn look(tab: BrowserTab, how: Look) {
  match how {
    :filter => tab.click("Show only staplers")
    :filter_key => tab.press("]")
    :wheel => tab.scroll_by(wall, 0.0, -300.0)
    :zoom_button => tab.click("Zoom in")
    :close_up => tab.press("m")
    :drag => {
      tab.key_down("shift")
      drag_through_seats(tab, [(200, 100), (100, 60)])
      tab.key_up("shift")
    }
    :pinch => {
      tab.finger_down(wall, 300.0, 300.0)
      tab.finger_down(wall, 340.0, 300.0, finger: 2)
      tab.finger_move(wall, 500.0, 300.0, finger: 2)
      tab.finger_up(finger: 2)
      tab.finger_up()
    }
    :arrow => tab.press_in(wall, "shift+right")
    :resize => tab.resize(900, 700, pixel_ratio: 2.0)
  }
}

// The colors along both diagonals, from corner to corner, and then of the pod at seat (30, 30).
fn colors(tab: BrowserTab) -> List<TestColor> {
  List.filled_by(11, step => color_at_seat(tab, step * 399 / 10, step * 249 / 10))
    + List.filled_by(11, step => color_at_seat(tab, step * 399 / 10, 249 - step * 249 / 10))
    + seats_in_pod(10, 10).map(((column, row)) => color_at_seat(tab, column, row))
}

// What the wall and one file show after three seconds.
fn outcome(tab: BrowserTab, is_restless: Bool) -> (List<TestColor>, PersonnelFile) {
  for how in Look.all {
    if is_restless { look(tab, how) }
    wait(200ms)
  }

  if is_restless {
    expect tab.is_visible("Step back")
    tab.resize(1280, 800, pixel_ratio: 2.0)
  }

  wait(400ms)
  if is_restless {
    for _ in 0..12 { tab.scroll_by(wall, 0.0, 300.0) }
    tab.press("0")
  }

  point_at_seat(tab, 30, 30)
  tab.hover(css("h1"))
  wait(800ms)
  seen = (colors(tab), open_file(tab))
  tab.close()
  seen
}

// The pod at seat (30, 30) will be tucking for four seconds.
fn busy_office(browser: Str) -> BrowserTab {
  tab = open_office(browser: browser)
  tab.click("Pile on")
  for _ in 0..2 { click_seat(tab, 30, 30) }
  tab
}

fn paused_office(browser: Str) -> BrowserTab {
  tab = busy_office(browser)
  wait(1s)
  tab.click("Pause")
  tab
}

test "no way of looking moves anyone at home, even in the middle of a tuck" {
  set_time_limit(120s)
  expected = outcome(busy_office("still"), false)
  expect expected.1.speed != "4.00 rpm" and expected.1.memos == 2
  expect outcome(busy_office("restless"), true) == expected
}

test "no way of looking moves anyone in a hunt" {
  set_time_limit(120s)
  address = hunt_address(hunt.practice(1))
  expected = outcome(open_office(address: address, browser: "still"), false)
  expect Set.of(expected.0).size > 15
  expect outcome(open_office(address: address, browser: "restless"), true) == expected
}

test "no way of looking ends a pause" {
  set_time_limit(120s)
  expect outcome(paused_office("restless"), true) == outcome(paused_office("still"), false)
}

test "the staff at home go on tucking during a hunt" {
  set_time_limit(120s)
  stayed = busy_office("stayed")
  wait(400ms)
  expected = outcome(stayed, false)
  tab = busy_office("went")
  tab.click("Practice hunt")
  wait(400ms)
  tab.click("Back to my wall")
  expect outcome(tab, false) == expected
}
