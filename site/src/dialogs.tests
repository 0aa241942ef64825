// What the wall makes of a press that follows the click which closed a dialog.
import random
import test_tabs { BrowserTab, css, wait }
import ./helpers {
  click_pixel, click_pod, ferns, open_for_ferns, point_at_pod, saved_wall, score, wall,
}

with test_tabs

// The point of the wall's canvas that's behind the middle of a button.
fn behind(tab: BrowserTab, button: Str) -> (F64, F64) {
  (box, canvas) = (tab.bounding_box(button), tab.bounding_box(wall))
  (box.x + box.width / 2.0 - canvas.x, box.y + box.height / 2.0 - canvas.y)
}

fn press_twice(tab: BrowserTab, button: Str, by_finger: Bool = false) {
  (x, y) = behind(tab, button)
  if by_finger { tab.tap(button) } else { tab.click(button) }
  wait(100ms)
  if by_finger {
    tab.finger_down(wall, x, y)
    tab.finger_up()
  } else {
    click_pixel(tab, x, y)
  }
}

test "a double click or tap on Edit, Keep or Close draws nothing" {
  set_time_limit(120s)
  tab = open_for_ferns()
  click_pod(tab, 30, 20)
  for (tool, opener, button, by_finger) in [
    ("Fill", "Pictures", "Edit the picture for staff with potted ferns", false),
    ("Fill", "Pictures", "Edit the picture for staff with potted ferns", true),
    ("Fill", "Shred all", "Keep", false),
    ("Brush", "Hide it for a friend", "Close", false),
  ] {
    tab.click(tool)
    tab.click(opener)
    press_twice(tab, button, by_finger: by_finger)
    expect not tab.is_visible(css("dialog")) and ferns(tab) == [(1, 21)]
    expect tab.texts(css(".filters [aria-pressed=true] b")) == ["Ferns"]
  }

  tab.click("Undo")
  expect saved_wall(tab).is_blank()
}

test "a double click on Try it yourself is no guess, but a later click is" {
  set_time_limit(120s)
  tab = open_for_ferns()
  click_pod(tab, 30, 20)
  tab.click("Hide it for a friend")
  press_twice(tab, "Try it yourself", by_finger: each(false, true))
  expect score(tab) == "0 of 1 found, in 0 audits"
  expect tab.has_text(css(".guidance"), "There's more to this wall than confetti.")
  wait(600ms)
  tab.click(wall)
  expect tab.has_text(css(".guidance"), "That's only confetti.")
}

test "a click that's later or further from a dialog's last one draws" {
  set_time_limit(120s)
  tab = open_for_ferns()
  click_pod(tab, 30, 20)
  tab.click("Hide it for a friend")
  (x, y) = behind(tab, "Close")
  tab.click("Close")
  if each(true, false) {
    wait(600ms)
    click_pixel(tab, x, y)
  } else {
    wait(100ms)
    click_pod(tab, 20, 60)
  }

  expect ferns(tab) == [(1, 42)]
}

test "a double click on the wall itself is two dabs" {
  set_time_limit(120s)
  tab = open_for_ferns()
  tab.click("Pile on")
  point_at_pod(tab, 60, 40)
  tab.double_click(wall)
  expect ferns(tab) == [(2, 21)]
}

type Input = mouse | finger

fn press_and_drag(tab: BrowserTab, input: Input, x: F64, y: F64, slide: F64) {
  if input == :finger {
    tab.finger_down(wall, x, y)
    if slide > 0.0 { tab.finger_move(wall, x - slide, y) }
    tab.finger_up()
  } else {
    tab.point_at(wall, x, y)
    tab.pointer_down()
    tab.point_at(wall, x - slide, y)
    tab.pointer_up()
  }
}

// Each dialog, with a button that closes it, or none for a click outside it.
const ways_out: List<(Text, Text?)> = [
  ("Handbook", none),
  ("Hide it for a friend", "Close"),
  ("Hide it for a friend", none),
  ("Pictures", "Edit the picture for staff with potted ferns"),
  ("Pictures", "Close"),
  ("Pictures", none),
  ("Shred all", "Keep"),
  ("Shred all", "Shred"),
]

test "however a click closes a dialog, a press draws just if it's over 500 ms or 30 pixels away" {
  set_time_limit(300s)
  closer = each(Input.mouse, Input.finger)
  var dice = random.new(Int(closer))
  tab = open_for_ferns()
  tab.click("Pile on")
  click_pod(tab, 30, 20)
  for (opener, button) in ways_out {
    tab.click(["Brush", "Stamp", "Words", "Fill"][dice.below(4)])
    tab.click(opener)
    (x, y) = if button is some(label) { behind(tab, label) } else { (100.0, 300.0) }
    (canvas, dialog) = (tab.bounding_box(wall), tab.bounding_box(css("dialog")))
    (left, top) = (x + canvas.x - dialog.x, y + canvas.y - dialog.y)
    if closer == :finger {
      tab.finger_down(css("dialog"), left, top)
      tab.finger_up()
    } else {
      tab.point_at(css("dialog"), left, top)
      tab.pointer_down()
      tab.pointer_up()
    }

    expect not tab.is_visible(css("dialog"))
    var waited = 0ms
    for (time, distance) in [(0ms, 28.0), (0ms, 32.0), (490ms, 0.0), (510ms, 0.0)] {
      wait(time - waited)
      waited = time
      (before, angle) = (tab.stored(:unsent, "wall"), F64(dice.below(360)).to_radians())
      press_and_drag(
        tab,
        Input.all[dice.below(2)],
        x + distance * angle.cos(),
        y + distance * angle.sin(),
        F64(64 * dice.below(2)),
      )
      expect (tab.stored(:unsent, "wall") != before) == (time > 500ms or distance > 30.0)
    }
  }
}

test "a click that left its dialog open doesn't stop a press, and nor does a key that closed one" {
  set_time_limit(120s)
  tab = open_for_ferns()
  tab.click("Pictures")
  (x, y) = behind(tab, css("dialog h2"))
  tab.click(css("dialog h2"))
  if each(true, false) { tab.press("escape") } else { tab.press_in("Close", "enter") }
  click_pixel(tab, x, y)
  expect ferns(tab) == [(1, 21)]
}
