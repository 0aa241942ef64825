import test_tabs { BrowserTab, css, wait }
import ./helpers { color_at_seat, is_same_glaze, open_office, wall }

with test_tabs

test "the wall changes color in unison, and comes round in fifteen seconds" {
  set_time_limit(120s)
  tab = open_office()
  at_first = color_at_seat(tab, 1, 1)
  expect at_first.a == 255 and is_same_glaze(at_first, color_at_seat(tab, 397, 247))
  wait(5s)
  expect not is_same_glaze(at_first, color_at_seat(tab, 1, 1))
  expect is_same_glaze(color_at_seat(tab, 1, 1), color_at_seat(tab, 397, 247))
  wait(10s)
  expect is_same_glaze(at_first, color_at_seat(tab, 1, 1))
}

// No glaze is anywhere near as dark as a chair or a pair of trousers.
fn shows_people(tab: BrowserTab) -> Bool {
  List
    .filled_by(40, step => tab.color_at(wall, 300.0 + F64(step) * 7.0, 200.0 + F64(step) * 3.0))
    .any(color => color.r + color.g + color.b < 300)
}

test "close up, the tiles are people" {
  set_time_limit(120s)
  tab = open_office()
  expect not shows_people(tab)
  for _ in 0..10 { tab.scroll_by(wall, 0.0, -300.0) }
  wait(400ms)
  expect shows_people(tab)
}

test "the page fits a small phone, and the wall stays put as the guidance changes" {
  set_time_limit(120s)
  tab = open_office()
  tab.resize(340, 700)
  wait(400ms)
  expect not tab.overflows_horizontally(css("html"))
  place = tab.bounding_box(wall)
  tab.tap(wall)
  expect tab.bounding_box(wall) == place
}

test "nothing that a restless visitor does makes it panic" {
  set_time_limit(120s)
  open_office(saved: none).run_random_steps(40)
}

// Whether anything dark is drawn at arm's length from the middle of a close-up.
fn shows_outstretched_fern(tab: BrowserTab) -> Bool {
  box = tab.bounding_box(wall)
  List
    .filled_by(
      20,
      step => tab.color_at(wall, box.width / 2.0 - 40.0, box.height / 2.0 - F64(step) * 1.5),
    )
    .any(color => color.r + color.g + color.b < 300)
}

test "someone who gets a memo is seen to pull their arms in" {
  set_time_limit(120s)
  tab = open_office()
  tab.click("Show only potted ferns")
  tab.click("Meet the staff")

  // Both looks come when the chair is square to the screen, half a turn apart.
  wait(7s)
  expect shows_outstretched_fern(tab)
  tab.click(wall)
  wait(1200ms)
  expect not shows_outstretched_fern(tab)
}
