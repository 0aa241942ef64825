// Undo and Redo.
import test_tabs
import ./helpers {
  click_pod, click_seat, drag_through_seats, ferns, open_for_ferns, open_office,
  out_of_step_around_seat, saved_wall, settle, shred,
}

with test_tabs

test "memos can be undone, redone and shredded, and the shredding undone" {
  set_time_limit(120s)
  tab = open_office()
  expect tab.is_disabled("Undo") and tab.is_disabled("Redo")
  drag_through_seats(tab, [(30, 30), (45, 30), (60, 30)])
  click_seat(tab, 150, 30)
  tab.click("Undo")
  settle(tab)
  expect [30, 60, 150].map(column => out_of_step_around_seat(tab, column, 30)) == [9, 9, 0]
  tab.click("Redo")
  shred(tab)
  settle(tab)
  expect out_of_step_around_seat(tab, 30, 30) == 0 and tab.is_disabled("Shred all")
  tab.click("Undo")
  settle(tab)
  expect [30, 150].map(column => out_of_step_around_seat(tab, column, 30)) == [9, 9]
}

test "Undo goes back a hundred steps, and no further" {
  set_time_limit(300s)
  tab = open_for_ferns()
  tab.click("Pile on")
  for _ in 0..103 { click_pod(tab, 30, 20) }
  for _ in 0..100 {
    expect tab.is_enabled("Undo")
    tab.click("Undo")
  }

  expect tab.is_disabled("Undo") and ferns(tab) == [(3, 21)]
}

test "the key for Redo does nothing in a hunt" {
  set_time_limit(120s)
  tab = open_for_ferns()
  click_pod(tab, 30, 20)
  tab.click("Undo")
  tab.click("Practice hunt")
  tab.press("ctrl+shift+z")
  tab.click("Back to my wall")
  expect saved_wall(tab).is_blank() and tab.is_enabled("Redo")
}
