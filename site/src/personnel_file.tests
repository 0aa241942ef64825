import test_tabs { css, wait }
import ./helpers { click_seat, open_office, point_at_seat }

with test_tabs

test "pointing at someone opens their file" {
  set_time_limit(120s)
  tab = open_office()
  point_at_seat(tab, 7, 3)
  expect tab.is_visible("Employee 1,208")
  expect tab.texts(css("h3")) == [personnel.name(1207)]
  point_at_seat(tab, 399, 249)
  expect tab.is_visible("Employee 100,000")
  tab.click("Show only staplers")
  expect tab.texts(css("dd"))
    == ["2 staplers, 0.8 kg", "4.00 rpm", "2.08 kg·m²", "0.871 kg·m²/s", "0"]
}

test "a tuck changes someone's speed and inertia, and leaves their momentum alone" {
  set_time_limit(120s)
  tab = open_office()
  tab.click("Show only potted ferns")
  click_seat(tab, 30, 30)
  wait(1s)

  // 4 rpm is 0.41888 radians a second, and that times 12.87 is 5.391.
  expect tab.texts(css("dd"))
    == ["2 potted ferns, 18.0 kg", "33.00 rpm", "1.56 kg·m²", "5.391 kg·m²/s", "1"]
  wait(1400ms)
  expect tab.texts(css("dd"))
    == ["2 potted ferns, 18.0 kg", "4.00 rpm", "12.87 kg·m²", "5.391 kg·m²/s", "1"]
  expect ["growth", "ferns", "watered"].any(word => tab.has_text(css(".review"), word))
}
