// What the wall makes of a press that follows the click which closed a dialog.
import test_tabs { BrowserTab, css, wait }
import ./helpers { click_at, dab, ferns, open_for_ferns, point, saved_wall, score, wall }

with test_tabs

// The point of the wall's canvas that's behind the middle of a button.
fn behind(tab: BrowserTab, button: Str) -> (F64, F64) {
  (box, canvas) = (tab.bounding_box(button), tab.bounding_box(wall))
  (box.x + box.width / 2.0 - canvas.x, box.y + box.height / 2.0 - canvas.y)
}

fn press_twice(tab: BrowserTab, button: Str, by_finger: Bool = false) {
  (x, y) = behind(tab, button)
  if by_finger { tab.tap(button) } else { tab.click(button) }
  wait(100ms)
  if by_finger {
    tab.finger_down(wall, x, y)
    tab.finger_up()
  } else {
    click_at(tab, x, y)
  }
}

test "a double click or tap on Edit, Keep or Close draws nothing" {
  set_time_limit(120s)
  tab = open_for_ferns()
  dab(tab, 30, 20)
  for (tool, opener, button, by_finger) in [
    ("Fill", "Pictures", "Edit the picture for staff with potted ferns", false),
    ("Fill", "Pictures", "Edit the picture for staff with potted ferns", true),
    ("Fill", "Shred all", "Keep", false),
    ("Brush", "Hide it for a friend", "Close", false),
  ] {
    tab.click(tool)
    tab.click(opener)
    press_twice(tab, button, by_finger: by_finger)
    expect not tab.is_visible(css("dialog")) and ferns(tab) == [(1, 21)]
    expect tab.texts(css(".filters [aria-pressed=true] b")) == ["Ferns"]
  }

  tab.click("Undo")
  expect saved_wall(tab).is_blank()
}

test "a double click on Try it yourself is no guess, but a later click is" {
  set_time_limit(120s)
  tab = open_for_ferns()
  dab(tab, 30, 20)
  tab.click("Hide it for a friend")
  press_twice(tab, "Try it yourself", by_finger: each(false, true))
  expect score(tab) == "0 of 1 found, in 0 audits"
  expect tab.has_text(css(".guidance"), "There's more to this wall than confetti.")
  wait(600ms)
  tab.click(wall)
  expect tab.has_text(css(".guidance"), "That's only confetti.")
}

test "a click that's later or further from a dialog's last one draws" {
  set_time_limit(120s)
  tab = open_for_ferns()
  dab(tab, 30, 20)
  tab.click("Hide it for a friend")
  (x, y) = behind(tab, "Close")
  tab.click("Close")
  if each(true, false) {
    wait(600ms)
    click_at(tab, x, y)
  } else {
    wait(100ms)
    dab(tab, 20, 60)
  }

  expect ferns(tab) == [(1, 42)]
}

test "a double click on the wall itself is two dabs" {
  set_time_limit(120s)
  tab = open_for_ferns()
  tab.click("Pile on")
  point(tab, 181, 121)
  tab.double_click(wall)
  expect ferns(tab) == [(2, 21)]
}
