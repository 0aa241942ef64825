// Undo and Redo.
import test_tabs
import ./helpers {
  click_seat, drag_through_seats, open_office, out_of_step_around_seat, settle, shred,
}

with test_tabs

test "memos can be undone, redone and shredded, and the shredding undone" {
  set_time_limit(120s)
  tab = open_office()
  expect tab.is_disabled("Undo") and tab.is_disabled("Redo")
  drag_through_seats(tab, [(30, 30), (45, 30), (60, 30)])
  click_seat(tab, 150, 30)
  tab.click("Undo")
  settle(tab)
  expect [30, 60, 150].map(column => out_of_step_around_seat(tab, column, 30)) == [9, 9, 0]
  tab.click("Redo")
  shred(tab)
  settle(tab)
  expect out_of_step_around_seat(tab, 30, 30) == 0 and tab.is_disabled("Shred all")
  tab.click("Undo")
  settle(tab)
  expect [30, 150].map(column => out_of_step_around_seat(tab, column, 30)) == [9, 9]
}
