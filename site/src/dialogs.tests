// What the wall makes of a press that follows the click which closed a dialog.
import random
import test_tabs { BrowserTab, css, wait }
import ./helpers {
  Input, Pixel, click_pixel, click_pod, ferns, lift_off, open_file, open_for_ferns, point_at_pod,
  put_down, saved_wall, score, slide_to, wall,
}

with test_tabs

// The point of the wall's canvas that's behind the middle of a button.
fn behind(tab: BrowserTab, button: Str) -> Pixel {
  (box, canvas) = (tab.bounding_box(button), tab.bounding_box(wall))
  (box.x + box.width / 2.0 - canvas.x, box.y + box.height / 2.0 - canvas.y)
}

fn press_twice(tab: BrowserTab, button: Str, input: Input) {
  pixel = behind(tab, button)
  if input == :finger { tab.tap(button) } else { tab.click(button) }
  wait(100ms)
  click_pixel(tab, pixel, input: input)
}

test "a double click or tap on Edit, Keep or Close draws nothing" {
  set_time_limit(120s)
  tab = open_for_ferns()
  click_pod(tab, 30, 20)
  for (tool, opener, button, input) in [
    ("Fill", "Pictures", "Edit the picture for staff with potted ferns", Input.mouse),
    ("Fill", "Pictures", "Edit the picture for staff with potted ferns", Input.finger),
    ("Fill", "Shred all", "Keep", Input.mouse),
    ("Brush", "Hide it for a friend", "Close", Input.mouse),
  ] {
    tab.click(tool)
    tab.click(opener)
    press_twice(tab, button, input)
    expect not tab.is_visible(css("dialog")) and ferns(tab) == [(1, 21)]
    expect tab.texts(css(".filters [aria-pressed=true] b")) == ["Ferns"]
  }

  tab.click("Undo")
  expect saved_wall(tab).is_blank()
}

test "a double click on Try it yourself is no guess, but a later click is" {
  set_time_limit(120s)
  tab = open_for_ferns()
  click_pod(tab, 30, 20)
  tab.click("Hide it for a friend")
  press_twice(tab, "Try it yourself", each(Input.mouse, Input.finger))
  expect score(tab) == "0 of 1 found, in 0 audits"
  expect tab.has_text(css(".guidance"), "There's more to this wall than confetti.")
  wait(600ms)
  tab.click(wall)
  expect tab.has_text(css(".guidance"), "That's only confetti.")
}

test "a click that's later or further from a dialog's last one draws" {
  set_time_limit(120s)
  tab = open_for_ferns()
  click_pod(tab, 30, 20)
  tab.click("Hide it for a friend")
  pixel = behind(tab, "Close")
  tab.click("Close")
  if each(true, false) {
    wait(600ms)
    click_pixel(tab, pixel)
  } else {
    wait(100ms)
    click_pod(tab, 20, 60)
  }

  expect ferns(tab) == [(1, 42)]
}

test "a double click on the wall itself is two dabs" {
  set_time_limit(120s)
  tab = open_for_ferns()
  tab.click("Pile on")
  point_at_pod(tab, 60, 40)
  tab.double_click(wall)
  expect ferns(tab) == [(2, 21)]
}

// Each dialog, with a button that closes it, or none for a click outside it.
const ways_out: List<(Text, Text?)> = [
  ("Handbook", none),
  ("Hide it for a friend", "Close"),
  ("Hide it for a friend", none),
  ("Pictures", "Edit the picture for staff with potted ferns"),
  ("Pictures", "Close"),
  ("Pictures", none),
  ("Shred all", "Keep"),
  ("Shred all", "Shred"),
]

test "however a click closes a dialog, a press draws just if it's over 500 ms or 30 pixels away" {
  set_time_limit(300s)
  closer = each(Input.mouse, Input.finger)
  var dice = random.new(Int(closer))
  tab = open_for_ferns()
  tab.click("Pile on")
  click_pod(tab, 30, 20)
  for (opener, button) in ways_out {
    tab.click(["Brush", "Stamp", "Words", "Fill"][dice.below(4)])
    tab.click(opener)
    (x, y) = if button is some(label) { behind(tab, label) } else { (100.0, 300.0) }
    (canvas, dialog) = (tab.bounding_box(wall), tab.bounding_box(css("dialog")))
    in_dialog = (x + canvas.x - dialog.x, y + canvas.y - dialog.y)
    click_pixel(tab, in_dialog, input: closer, target: css("dialog"))
    expect not tab.is_visible(css("dialog"))
    var waited = 0ms
    for (time, distance) in [(0ms, 28.0), (0ms, 32.0), (490ms, 0.0), (510ms, 0.0)] {
      wait(time - waited)
      waited = time
      (before, angle) = (tab.stored(:unsent, "wall"), F64(dice.below(360)).to_radians())
      (input, drag) = (Input.all[dice.below(2)], F64(64 * dice.below(2)))
      landing = (x + distance * angle.cos(), y + distance * angle.sin())
      put_down(tab, input, landing)
      if drag > 0.0 or input == :mouse { slide_to(tab, input, (landing.0 - drag, landing.1)) }
      lift_off(tab, input)
      expect (tab.stored(:unsent, "wall") != before) == (time > 500ms or distance > 30.0)
    }
  }
}

test "a click that left its dialog open doesn't stop a press, and nor does a key that closed one" {
  set_time_limit(120s)
  tab = open_for_ferns()
  tab.click("Pictures")
  pixel = behind(tab, css("dialog h2"))
  tab.click(css("dialog h2"))
  if each(true, false) { tab.press("escape") } else { tab.press_in("Close", "enter") }
  click_pixel(tab, pixel)
  expect ferns(tab) == [(1, 21)]
}

test "the press that follows a dialog's closing click can still drag the wall, with Look" {
  set_time_limit(120s)
  tab = open_for_ferns()
  tab.click("Meet the staff")
  wait(3s)
  for button in ["Look", "Pictures"] { tab.click(button) }
  (x, y) = behind(tab, "Close")
  tab.click("Close")
  wait(100ms)
  put_down(tab, :mouse, (x, y))
  held = open_file(tab).employee
  slide_to(tab, :mouse, (x - 300.0, y))
  lift_off(tab, :mouse)
  expect open_file(tab).employee == held

  // Someone else is now where the drag began.
  slide_to(tab, :mouse, (x, y))
  expect open_file(tab).employee != held
}
