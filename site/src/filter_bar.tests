import test_tabs { BrowserTab, css, wait }
import ./helpers {
  click_seat, color_at_seat, drag_through_seats, is_same_glaze, open_office,
  out_of_step_around_seat, seats_in_pod, settle, wall,
}

with test_tabs

test "each filter shows its own group's picture, solid, and nobody else's" {
  set_time_limit(120s)
  tab = open_office()
  tab.type("To", "Staff with potted ferns")
  drag_through_seats(tab, [(30, 30), (90, 30)])
  tab.type("To", "Staff with farewell cakes")
  drag_through_seats(tab, [(60, 15), (60, 60)])
  tab.click("Show only potted ferns")
  settle(tab)
  expect [21, 24, 36, 39, 60].map(row => out_of_step_around_seat(tab, 60, row)) == [0, 9, 9, 0, 0]
  expect is_same_glaze(color_at_seat(tab, 31, 31), color_at_seat(tab, 61, 31))
  tab.click("Show only farewell cakes")
  wait(600ms)
  expect out_of_step_around_seat(tab, 60, 60) == 9 and out_of_step_around_seat(tab, 30, 30) == 0
}

test "ferns that have had a memo show the color that the rest will have 250 degrees later" {
  set_time_limit(120s)
  tab = open_office()
  gains = tab.texts(css(".filters small"))
  expect gains[1] == "gain 29°" and gains[9] == "gain 250°"
  tab.click("Show only potted ferns")
  click_seat(tab, 30, 30)
  settle(tab)
  ahead = color_at_seat(tab, 31, 31)
  wait(15s * 250 / 360)
  expect is_same_glaze(ahead, color_at_seat(tab, 1, 1))
}

fn pod_colors(tab: BrowserTab) -> List<test_tabs.TestColor> {
  seats_in_pod(10, 10).map(((column, row)) => color_at_seat(tab, column, row))
}

test "staff keep their place in the turn while they're filtered out and off the screen" {
  set_time_limit(120s)
  watched = open_office(browser: "one")
  click_seat(watched, 30, 30)
  settle(watched)
  expected = pod_colors(watched)
  watched.close()

  tab = open_office(browser: "another")
  click_seat(tab, 30, 30)
  tab.click("Show only staplers")
  for _ in 0..5 { tab.scroll_by(wall, 0.0, -300.0) }
  wait(1s)
  for _ in 0..6 { tab.scroll_by(wall, 0.0, 300.0) }
  tab.click("Show everyone")
  wait(1400ms)
  expect pod_colors(tab) == expected
}

test "one filter's picture fades away as the next is chosen" {
  set_time_limit(120s)
  tab = open_office()
  tab.type("To", "Staff with sales trophies")
  tab.click("Show only sales trophies")
  click_seat(tab, 30, 30)
  settle(tab)
  tab.click("Show only staplers")
  wait(200ms)
  expect out_of_step_around_seat(tab, 30, 30) == 9
  wait(400ms)
  expect out_of_step_around_seat(tab, 30, 30) == 0
}
