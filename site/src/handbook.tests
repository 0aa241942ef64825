import test_tabs { css, role }
import ./helpers { open_office }

with test_tabs

test "the handbook opens and closes" {
  set_time_limit(120s)
  tab = open_office()
  tab.click("Handbook")
  expect tab.has_text(role(:dialog), "Next filter")
  expect tab.bounding_box(css("dialog h2")).y > 0.0
  expect ["Inks.", "Fill.", "Pictures."].all(topic => tab.has_text(role(:dialog), topic))
  tab.click("Noted")
  expect not tab.is_visible(role(:dialog))
}

test "the handbook explains Hurry, and lists its key" {
  set_time_limit(120s)
  tab = open_office()
  tab.click("Handbook")
  expect tab.has_text(role(:dialog), "six times as fast")
  expect tab.has_text(role(:dialog), "Hurry, or stop hurrying")
  expect tab.texts(css("dialog kbd")).has("H")
}
