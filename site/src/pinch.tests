// A second finger that comes in time leaves no trace, and any other touch draws.
import random
import test_tabs { BrowserTab, TestColor, css, wait }
import ./helpers {
  PersonnelFile, Pixel, click_pixel, hunt_address, open_file, open_phone, put_down, saved_wall,
  tally, wall, write_to,
}
import ./rules/hunt
import ./rules/ledger { Ledger }

with test_tabs

fn spread_with_second_finger(tab: BrowserTab) {
  tab.finger_down(wall, 200.0, 120.0, finger: 2)
  tab.finger_move(wall, 300.0, 120.0, finger: 2)
  tab.finger_up(finger: 2)
  tab.finger_up()
}

fn slide_and_pinch(tab: BrowserTab) {
  tab.finger_down(wall, 150.0, 120.0)
  tab.finger_move(wall, 110.0, 120.0)
  wait(200ms)
  spread_with_second_finger(tab)
  wait(600ms)
}

test "a pinch whose first finger slides only zooms, with any tool" {
  set_time_limit(120s)
  tab = open_phone()
  tab.click(each("Brush", "Stamp", "Words", "Fill"))
  slide_and_pinch(tab)
  expect tab.is_enabled("Zoom out") and tab.is_disabled("Undo") and tab.is_disabled("Shred all")
  tab.reload()
  expect tab.is_disabled("Shred all") and saved_wall(tab).is_blank()
}

test "a pinch erases nothing, with the brush or the fill, but a lone tap does" {
  set_time_limit(120s)
  tab = open_phone()
  write_to(tab, :ferns)
  tab.click("Fill")
  tab.tap(wall)
  tab.click("Pause")
  tab.click("Eraser")
  tab.click(each("Fill", "Brush"))
  slide_and_pinch(tab)
  expect tab.is_enabled("Zoom out") and tab.is_visible("Resume")
  expect tally(saved_wall(tab), :holders(:ferns)) == [(1, 11_039)]
  tab.click("Fill")
  tab.tap(wall)
  expect saved_wall(tab).is_blank()
}

test "a fill that's held back keeps its address and its ink" {
  set_time_limit(120s)
  tab = open_phone()
  write_to(tab, :coffee)
  tab.click("Fill")
  tab.click("Final")
  tab.finger_down(wall, 150.0, 120.0)
  tab.finger_move(wall, 110.0, 120.0)
  write_to(tab, :ferns)
  tab.click("Eraser")
  expect saved_wall(tab).is_blank()
  tab.finger_up()
  expect tally(saved_wall(tab), :holders(:coffee)) == [(5, 11_039)]
  tab.click("Undo")
  expect saved_wall(tab).is_blank() and tab.is_disabled("Undo")
}

// The glaze and the file of everyone at some points that a pinch crosses, with the whole wall in
// view.
fn staff_along_pinch(tab: BrowserTab) -> (List<TestColor>, List<PersonnelFile>) {
  for _ in 0..6 { tab.scroll_by(wall, 0.0, 300.0) }
  places = List.filled_by(8, step => 110.0 + 6.0 * F64(step))
  files = places.map(x => {
    tab.point_at(wall, x, 120.0)
    open_file(tab)
  })

  tab.hover(css("h1"))
  wait(400ms)
  (places.map(x => tab.color_at(wall, x, 120.0)), files)
}

test "a pinch leaves a pause, the staff and Redo as they were" {
  set_time_limit(120s)
  tab = open_phone()
  click_pixel(tab, (150.0, 120.0))
  click_pixel(tab, (250.0, 60.0))
  both_dabs = saved_wall(tab)
  tab.click("Undo")
  wait(800ms)
  tab.click("Pause")
  before = staff_along_pinch(tab)
  expect before.1.any(file => file.speed != "4.00 rpm")
  slide_and_pinch(tab)
  expect tab.is_visible("Resume") and tab.is_enabled("Zoom out")
  expect staff_along_pinch(tab) == before
  tab.click("Redo")
  expect saved_wall(tab) == both_dabs
}

test "a quick stroke is drawn whole, and so is one that a late second finger ends" {
  set_time_limit(120s)
  tab = open_phone()
  put_down(tab, :mouse, (100.0, 120.0))
  tab.point_at(wall, 160.0, 120.0)
  tab.point_at(wall, 160.0, 180.0)
  tab.pointer_up()
  by_mouse = saved_wall(tab)
  tab.click("Undo")

  tab.finger_down(wall, 100.0, 120.0)
  tab.finger_move(wall, 160.0, 120.0)
  tab.finger_move(wall, 160.0, 180.0)
  if each(true, false) {
    wait(100ms)
    tab.finger_up()
  } else {
    wait(1s)
    expect saved_wall(tab) == by_mouse
    spread_with_second_finger(tab)
    expect tab.is_enabled("Zoom out")
  }

  expect saved_wall(tab) == by_mouse and not by_mouse.is_blank()
  tab.click("Undo")
  wait(600ms)
  expect saved_wall(tab).is_blank() and tab.is_disabled("Undo")
}

// A point that's far from this one, and eight whole steps away, as a test's finger moves.
fn far_from(edit dice: random.Rng, point: Pixel) -> Pixel {
  across = F64(8 * (12 + dice.below(4)))
  (if point.0 < 180.0 { point.0 + across } else { point.0 - across }, F64(8 * (3 + dice.below(22))))
}

// What the mouse adds to the wall along this path. It's then undone, which leaves a Redo.
fn drawn_by_mouse(tab: BrowserTab, path: [Pixel]) -> Ledger {
  put_down(tab, :mouse, path[0])
  for index in 1..path.size {
    (from, to) = (path[index - 1], path[index])
    for step in 1..=8 {
      share = F64(step) / 8.0
      tab.point_at(wall, from.0 + (to.0 - from.0) * share, from.1 + (to.1 - from.1) * share)
    }
  }

  tab.pointer_up()
  drawn = saved_wall(tab)
  tab.click("Undo")
  drawn
}

type Ending = lift | interruption | finger_on_wall | finger_beside_wall

test "however a finger slides, a second within 300 ms leaves no trace, and else it draws as a mouse would" {
  set_time_limit(300s)
  ending = Ending.all[each(0..4)]
  var dice = random.new(Int(ending))
  tab = open_phone()
  tab.click("Pile on")
  for round, time in [0ms, 200ms, 300ms, 320ms, 600ms] {
    tab.click(["Brush", "Stamp", "Brush", "Words"][dice.below(4)])
    var path: List<Pixel> = [(F64(40 + dice.below(280)), 120.0)]
    for _ in 0..1 + dice.below(2) { path.push(far_from(edit dice, path[path.size - 1])) }

    // This tap has lifted, so it's no part of a pinch, and its 300 ms mustn't count for the next.
    tab.finger_down(wall, 20.0 + 10.0 * F64(round), 20.0)
    tab.finger_up()
    wait(200ms)
    (before, drawn) = (saved_wall(tab), drawn_by_mouse(tab, path))
    tab.click("Pause")

    // Undo has scrolled the page. Reaching for the heading later would move the wall under a
    // finger.
    tab.hover(css("h1"))
    tab.finger_down(wall, path[0].0, path[0].1)
    for (x, y) in path[1..] {
      wait(time / (path.size - 1))
      tab.finger_move(wall, x, y)
    }

    if ending == :finger_on_wall { tab.finger_down(wall, 180.0, 10.0, finger: 2) }
    if ending == :finger_beside_wall { tab.finger_down(css("h1"), 5.0, 5.0, finger: 2) }
    if ending == :interruption { tab.cancel_touch() } else { tab.finger_up() }
    has_second_finger = ending is :finger_on_wall | :finger_beside_wall
    if has_second_finger { tab.finger_up(finger: 2) }
    if has_second_finger and time <= 300ms {
      wait(400ms)
      expect tab.is_visible("Resume") and tab.is_enabled("Redo")
    } else {
      expect saved_wall(tab) == drawn and drawn != before
      tab.click("Undo")
    }

    expect saved_wall(tab) == before
  }
}

test "a finger that rests, and is joined late, sends nothing" {
  set_time_limit(120s)
  tab = open_phone()
  tab.finger_down(wall, 150.0, 120.0)
  wait(1s)
  spread_with_second_finger(tab)
  expect tab.is_enabled("Zoom out") and tab.is_disabled("Undo")
}

test "a pinch whose first finger misses the wall sends nothing" {
  set_time_limit(120s)
  tab = open_phone()
  tab.finger_down(css("h1"), 5.0, 5.0)
  wait(100ms)
  spread_with_second_finger(tab)
  wait(400ms)
  expect tab.is_disabled("Undo")
}

test "two fingers beside the wall don't end the mouse's stroke" {
  set_time_limit(120s)
  tab = open_phone()
  drawn = drawn_by_mouse(tab, [(100.0, 120.0), (260.0, 120.0)])

  // Reaching for the heading later would scroll the wall under the mouse, and that ends a stroke.
  tab.hover(css("h1"))
  put_down(tab, :mouse, (100.0, 120.0))
  for finger in 1..=2 {
    tab.finger_down(css("h1"), 40.0 * F64(finger), 5.0, finger: finger)
  }

  tab.point_at(wall, 260.0, 120.0)
  expect saved_wall(tab) == drawn
}

test "a stroke's first moments keep their address and their ink, whatever happens before they're sent" {
  set_time_limit(120s)
  tab = open_phone(address: hunt_address(hunt.practice(1)))
  tab.click("Back to my wall")
  tab.type("To", "Staff with staplers")
  tab.click("Urgent")
  drawn = drawn_by_mouse(tab, [(100.0, 120.0), (260.0, 120.0)])
  tab.finger_down(wall, 100.0, 120.0)
  tab.finger_move(wall, 260.0, 120.0)
  tab.type("To", "All staff")
  tab.click("Final")
  tab.back()
  wait(400ms)
  expect saved_wall(tab) == drawn
}
