// Which pods a stroke reaches, with each tool.
import test_tabs { wait }
import ./helpers {
  click_seat, drag_through_seats, ferns, lift_off, memos_at_seat, open_for_ferns, open_office,
  out_of_step_around_seat, pixel_of_pod, put_down, settle, slide_to,
}

with test_tabs

test "a memo to all staff comes out as confetti, along the stroke and nowhere else" {
  set_time_limit(120s)
  tab = open_office()
  drag_through_seats(tab, [(30, 30), (120, 30)])
  settle(tab)

  // The brush reaches two pods to each side.
  expect [21, 24, 30, 36, 39].map(row => out_of_step_around_seat(tab, 75, row)) == [0, 9, 9, 9, 0]
  expect out_of_step_around_seat(tab, 129, 30) == 0
}

test "a memo to one group moves one person in each pod, and the smallest brush is one pod" {
  set_time_limit(120s)
  tab = open_office()
  tab.type("To", "Staff with staplers")
  tab.type("Size", "1")
  click_seat(tab, 30, 30)
  settle(tab)
  expect [27, 30, 33].map(column => out_of_step_around_seat(tab, column, 30)) == [0, 1, 0]
}

test "the smallest brush reaches the very last employee" {
  set_time_limit(120s)
  tab = open_office()
  tab.type("Size", "1")
  click_seat(tab, 399, 249)
  expect memos_at_seat(tab, 399, 249) == 1
}

test "a stamp prints its picture once, where it's pressed" {
  set_time_limit(120s)
  tab = open_office()
  tab.click("Stamp")
  tab.click("Heart")
  tab.type("Size", "1")
  drag_through_seats(tab, [(60, 60), (150, 60)])
  settle(tab)

  // A heart's middle column is empty at the top, and runs down to its point.
  expect [45, 48, 78, 81].map(row => out_of_step_around_seat(tab, 60, row)) == [0, 9, 9, 0]
  expect out_of_step_around_seat(tab, 150, 60) == 0
}

test "words are printed in capitals, and a message with nothing to print sends no memo" {
  set_time_limit(120s)
  tab = open_office()
  tab.click("Words")
  tab.type("Re", "€")
  expect tab.is_visible("Staff can only form A to Z, digits and plain punctuation.")
  click_seat(tab, 60, 60)
  expect tab.is_disabled("Undo")
  tab.type("Re", "t")
  tab.type("Size", "1")
  click_seat(tab, 60, 60)
  settle(tab)
  expect [(54, 51), (54, 54), (60, 69)].map(
    ((column, row)) => out_of_step_around_seat(tab, column, row)
  ) == [9, 0, 9]
}

test "a new ink ends a stroke, but a new size lets it go on at the size that it began with" {
  set_time_limit(120s)
  is_new_ink = each(true, false)
  tab = open_for_ferns()
  put_down(tab, :finger, pixel_of_pod(tab, 20, 20))
  wait(500ms)
  slide_to(tab, :finger, pixel_of_pod(tab, 40, 20))
  if is_new_ink { tab.click("Urgent") } else { tab.type("Size", "8") }
  slide_to(tab, :finger, pixel_of_pod(tab, 60, 20))
  lift_off(tab, :finger)
  expect ferns(tab) == [(1, if is_new_ink { 121 } else { 221 })]
}
