import test_tabs { css }
import ./helpers { click_seat, open_office }

with test_tabs

test "the guidance leads from drawing to filtering, and warns of a memo that can't be seen" {
  set_time_limit(120s)
  tab = open_office()
  expect tab.has_text(css(".guidance"), "All staff are in step.")
  click_seat(tab, 30, 30)
  tab.click("Filter to potted ferns")
  tab.click("Write to the potted ferns")
  expect tab.value("To") == "9"
  tab.click("Show only staplers")
  expect tab.has_text(css(".guidance"), "going to the potted ferns, who are filtered out")
}
