import test_tabs { css, wait }
import ./helpers {
  color_at_seat, ferns_and_coffee, is_same_glaze, open_office, out_of_step_in_pod, score, settle,
  shred, wall, write_to,
}

with test_tabs

test "the wall changes color in unison, and comes round in fifteen seconds" {
  set_time_limit(120s)
  tab = open_office()
  at_first = color_at_seat(tab, 1, 1)
  expect at_first.a == 255 and is_same_glaze(at_first, color_at_seat(tab, 397, 247))
  wait(5s)
  expect not is_same_glaze(at_first, color_at_seat(tab, 1, 1))
  expect is_same_glaze(color_at_seat(tab, 1, 1), color_at_seat(tab, 397, 247))
  wait(10s)
  expect is_same_glaze(at_first, color_at_seat(tab, 1, 1))
}

test "the page fits a small phone, and the wall stays put as the guidance changes" {
  set_time_limit(120s)
  tab = open_office()
  tab.resize(340, 700)
  wait(400ms)
  expect not tab.overflows_horizontally(css("html"))
  place = tab.bounding_box(wall)
  tab.tap(wall)
  expect tab.bounding_box(wall) == place
}

test "nothing that a restless visitor does makes it panic" {
  set_time_limit(120s)
  open_office(saved: none).run_random_steps(40)
}

test "at 1280 by 800, the page fits and the whole wall is at least 850 pixels wide" {
  set_time_limit(120s)
  tab = open_office(address: each("/", ferns_and_coffee()))
  canvas = tab.bounding_box(wall)
  expect min(canvas.width, canvas.height * 400.0 / 250.0) >= 850.0
  expect tab.bounding_boxes(css("html, button")).all(box => box.y + box.height <= 800.0)
  expect not tab.overflows_horizontally(css("html"))
}

// README.md gives this link.
const heart_hunt = "hunt=AeiWGSEYIbwDIRghtAMxCDGsAzEIMaQDERJZnAMRElmcAwkSYZwDCRJhnAMJCmmcAwkKaZwDeZwDeaQDaawDabQDWbwDWcQDScwDSdQDOdwDOeQDKewDKfQDGfwDGYQECYwECcx6"

test "README.md's example goes as it says" {
  set_time_limit(120s)
  mine = open_office(saved: none)
  shred(mine)
  write_to(mine, :ferns)
  for button in ["Stamp", "Heart", wall] { mine.click(button) }
  settle(mine)
  expect out_of_step_in_pod(mine, 66, 41) == 1 and out_of_step_in_pod(mine, 14, 60) == 0
  mine.click("Show only potted ferns")
  wait(600ms)
  expect out_of_step_in_pod(mine, 66, 41) == 9
  mine.click("Hide it for a friend")
  expect mine.has_text(css("dialog"), "This link hides 1 picture.")
  mine.click("Copy link")
  expect (mine.copied() else "").ends_with("/#{heart_hunt}")
  mine.close()

  tab = open_office(address: "/#{heart_hunt}", browser: "friend")
  expect score(tab) == "0 of 1 found, in 0 audits"
  for button in ["Show only staplers", wall] { tab.click(button) }
  expect tab.is_visible("These staff are only doing busywork. Try another load.")
  for button in ["Show only potted ferns", wall] { tab.click(button) }
  expect tab.has_text(css(".guidance"), "You've found everything.")
  expect score(tab) == "1 of 1 found, in 2 audits"
}
