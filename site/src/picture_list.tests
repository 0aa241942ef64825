import test_tabs { BrowserTab, css, wait }
import ./helpers {
  dab, ferns_and_coffee, open_office, open_phone, saved_wall, tally, wall, write_to,
}
import ./rules/greeting { greeting }

with test_tabs

fn listed(tab: BrowserTab) -> List<Text> { tab.texts(css("dialog h3")) }

test "the pictures are listed in the To field's order, and a blank wall gets a sentence" {
  set_time_limit(120s)
  tab = open_office()
  tab.click("Pictures")
  expect listed(tab).is_empty() and tab.has_text(css("dialog"), "Nothing is on file yet.")
  tab.click("Close")
  tab.type("Size", "1")
  for column, to in ["Staff with potted ferns", "All staff", "Staff with coffee pots"] {
    tab.type("To", to)
    dab(tab, column, 5)
  }

  tab.click("Pictures")
  expect listed(tab) == ["All staff", "Staff with coffee pots", "Staff with potted ferns"]
  expect not tab.has_text(css("dialog"), "Nothing is on file yet.")
  expect [1, 2, 3].map(
    row => tab.attribute(css("article:nth-of-type({row}) > svg > :first-child"), "d") else ""
  ) == ["M1 5h1v1h-1z", "M2 5h1v1h-1z", "M0 5h1v1h-1z"]
}

test "Edit sets To and the filter, and brings a phone back to the wall" {
  set_time_limit(120s)
  tab = open_phone()
  tab.tap(wall)
  write_to(tab, :coffee)
  tab.tap(wall)
  write_to(tab, :ferns)
  tab.resize(390, 500)
  for (name, to, filter) in [
    ("staff with coffee pots", "2", "Coffee"),
    ("all staff", "0", "Everyone"),
  ] {
    tab.click("Pictures")
    tab.click("Edit the picture for {name}")
    expect not tab.is_visible(css("dialog")) and tab.value("To") == to
    expect tab.texts(css(".filters [aria-pressed=true] b")) == [filter]
    expect tab.is_focused(wall) and tab.bounding_box(wall).y >= 0.0
  }
}

test "Discard asks first, and then clears that picture alone, as one step" {
  set_time_limit(120s)
  tab = open_office(saved: none)
  write_to(tab, :ferns)
  dab(tab, 5, 5)
  both = saved_wall(tab)
  tab.click("Pause")
  tab.click("Pictures")
  for answer in ["escape", "enter", "Keep"] {
    tab.click("Discard the picture for all staff")
    expect tab.texts(css("dialog.confirm button")) == ["Keep", "Discard"] and tab.is_focused("Keep")
    if answer == "Keep" { tab.click(answer) } else { tab.press(answer) }
    expect saved_wall(tab) == both and listed(tab) == ["All staff", "Staff with potted ferns"]
    expect tab.count(css("[aria-label=Resume]")) == 1
  }

  tab.click("Discard the picture for all staff")
  tab.click("Discard")
  expect listed(tab) == ["Staff with potted ferns"] and tab.count(css("dialog :focus")) == 1
  expect tally(saved_wall(tab), :all_staff).is_empty()
  expect saved_wall(tab).layer(:holders(:ferns)) == both.layer(:holders(:ferns))
  tab.press("escape")
  expect tab.is_visible("Pause")
  tab.click("Undo")
  expect saved_wall(tab) == both and both.layer(:all_staff) == greeting().layer(:all_staff)
}

test "Back to a hunt takes the list and its question away, and discards nothing" {
  set_time_limit(120s)
  tab = open_phone(address: ferns_and_coffee())
  tab.click("Back to my wall")
  tab.tap(wall)
  tab.click("Pictures")
  tab.click("Discard the picture for all staff")
  tab.back()
  expect not tab.is_visible(css("dialog")) and not tab.is_visible("Pictures")
  expect not saved_wall(tab).is_blank()
}
