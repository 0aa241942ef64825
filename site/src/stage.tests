import test_tabs { BrowserTab, css, open_blank_tab, wait }
import ./helpers {
  click_pod, ferns_and_coffee, open_file, open_office, out_of_step_in_pod, point_at_pod, score,
  wall,
}
import ./paint/figure
import ./rules/employee { Employee }
import ./rules/loads { Load }
import ./rules/spin

with test_tabs

// Whether anything breaks the smooth glaze at arm's length, on each side of the middle tile.
fn arms_seen(tab: BrowserTab, tile: F64) -> List<Bool> {
  box = tab.bounding_box(wall)
  [-0.3, 0.3].map(across => {
    x = box.width / 2.0 + across * tile
    lights = List
      .filled_by(10, step => {
        color = tab.color_at(wall, x, box.height / 2.0 + (F64(step) * 0.025 - 0.175) * tile)
        color.r + color.g + color.b
      })
      .sorted()
    lights[9] - lights[0] > 60
  })
}

// This looks first at the zoom that it's given, whose sprites are left from earlier frames.
fn arms_seen_at_three_zooms(tab: BrowserTab) -> List<Bool> {
  var seen = List<Bool>()
  for (keys, tile) in [("", 120.0), ("-", 60.0), ("+ +", 240.0)] {
    for key in keys.words() {
      tab.press(key)
      wait(400ms)
    }

    wait(200ms)
    seen += arms_seen(tab, tile)
  }

  tab.press("-")
  wait(600ms)
  seen
}

// Arms that point at the screen would look tucked in, so this finds a frame at which they're right
// in and the chair is square to the screen. A frame is 12 ticks, and the memos come after the
// first.
fn frames_until_square(load: Load, memos: u16) -> Int {
  var person = Employee(load)
  person.set_memos(memos, 12)
  for frames in 1..Int(memos) * 10 {
    now = 12 + 12 * frames
    is_square = spin.degrees(person.facing(now)).to_radians().sin().abs() < 0.2
    if is_square and 24 <= person.phase(now) <= 96 { return frames }
  }

  panic("these memos never bring the chair square")
}

test "whatever they hold, staff are seen with arms out when cruising and in when fast" {
  set_time_limit(300s)
  load = Load.all[each(0..9)]
  tab = open_office()
  tab.resize(500, 700)
  tab.set_reduced_motion(true)
  tab.click("Pause")
  tab.click("Show only {load.label}")
  tab.click("Meet the staff")
  wait(600ms)
  expect open_file(tab).speed == "4.00 rpm"
  expect arms_seen_at_three_zooms(tab) == List.filled(6, true)

  // A memo ends the pause.
  tab.click("Pile on")
  for _ in 0..4 { tab.click(wall) }
  wait(200ms * frames_until_square(load, 4))
  tab.click("Pause")
  fastest = spin.turns_per_minute(spin.speed(load, spin.tuck_ticks / 2))
  expect open_file(tab).speed == "{fastest.to_fixed(2)} rpm"
  expect arms_seen_at_three_zooms(tab) == List.filled(6, false)
}

// The colors at those of these points of a tile that are in view. The closest zoom gives a filtered
// tile 720 pixels, and has the middle of the wall in the middle of the screen.
fn colors_in_tile(tab: BrowserTab, column: Int, row: Int, points: [(F64, F64)]) -> List<Text> {
  box = tab.bounding_box(wall)
  points.filter_map(((across, down)) => {
    x = box.width / 2.0 + (F64(column) + across) * 720.0 - 200.0 * 240.0
    y = box.height / 2.0 + (F64(row) + down) * 720.0 - 125.0 * 240.0
    if not (0.0 <= x < box.width and 0.0 <= y < box.height) { return none }
    color = tab.color_at(wall, x, y)
    "#{color.r.hex(2)}{color.g.hex(2)}{color.b.hex(2)}"
  })
}

// A claim in paint/sheet.stet watches the size of every canvas meanwhile.
test "a close-up needs no huge canvas, and has everyone's head and load" {
  set_time_limit(300s)
  (width, height) = each((1440, 900), (1366, 1024), (2560, 1440), (3008, 1692))
  tab = open_office(address: ferns_and_coffee())
  tab.set_frame_rate(3)
  tab.resize(width, height, pixel_ratio: 2.0)
  tab.click("Show only staplers")
  while tab.is_enabled("Zoom in") {
    tab.press("+")
    wait(1s)
  }

  // One stapler or the other is always somewhere on the near half of its circle.
  circle = List.filled_by(24, step => {
    angle = (7.5 * F64(step)).to_radians()
    (0.5 + 0.33 * angle.cos(), 0.4 + 0.152 * angle.sin())
  })

  var heads = 0, loads = 0
  for row in 40..=42 {
    for column in 64..=68 {
      head = colors_in_tile(tab, column, row, [(0.5, 0.27), (0.5, 0.3)])
      if head.size == 2 {
        expect head.any(color => figure.skins.has(color) or figure.hair_colors.has(color))
        heads += 1
      }

      held = colors_in_tile(tab, column, row, circle)
      if held.size == circle.size {
        expect held.has("#e0392f")
        loads += 1
      }
    }
  }

  expect heads >= 1 and loads >= 1
}

test "a picture in the bottom right corner can be seen and found" {
  set_time_limit(120s)
  tab = open_office(address: "/#hunt=AdDsGg2IBA2IBA3UBA")
  tab.click("Show only potted ferns")
  wait(1s)
  for column in 114..=116 {
    for row in 79..=81 {
      expect out_of_step_in_pod(tab, column, row) == 9

      // This step fails if anything lies over the wall there.
      point_at_pod(tab, column, row)
    }
  }

  click_pod(tab, 115, 80)
  expect score(tab) == "1 of 1 found, in 1 audit"
}

test "in any window and at any zoom, no control lies over the wall" {
  set_time_limit(300s)
  tab = open_blank_tab()

  // A touch screen has larger buttons.
  if each(false, true) { tab.add_touch_screen() }
  tab.set_frame_rate(2)
  tab.set_reduced_motion(true)
  tab.visit("/")

  // These include each side of the sizes at which the layout changes.
  windows = [
    (1280, 800), (1920, 1080), (1024, 768), (390, 844), (900, 480), (899, 480), (900, 479),
    (844, 390), (320, 568),
  ]
  for zoom in ["Meet the staff", "Step back"] {
    tab.click(zoom)
    wait(1500ms)
    for (width, height) in windows {
      tab.resize(width, height)
      canvas = tab.bounding_box(wall)
      for box in tab.bounding_boxes(css(".camera, button, header, aside, .guidance")) {
        expect not box.overlaps(canvas)
      }
    }

    tab.resize(1280, 800)
    wait(1s)
  }
}

// No glaze is anywhere near as dark as a chair or a pair of trousers.
fn shows_people(tab: BrowserTab) -> Bool {
  List
    .filled_by(40, step => tab.color_at(wall, 300.0 + F64(step) * 7.0, 200.0 + F64(step) * 3.0))
    .any(color => color.r + color.g + color.b < 300)
}

test "close up, the tiles are people" {
  set_time_limit(120s)
  tab = open_office()
  expect not shows_people(tab)
  for _ in 0..10 { tab.scroll_by(wall, 0.0, -300.0) }
  wait(400ms)
  expect shows_people(tab)
}

// Whether anything dark is drawn at arm's length from the middle of a close-up.
fn shows_outstretched_fern(tab: BrowserTab) -> Bool {
  box = tab.bounding_box(wall)
  List
    .filled_by(
      20,
      step => tab.color_at(wall, box.width / 2.0 - 40.0, box.height / 2.0 - F64(step) * 1.5),
    )
    .any(color => color.r + color.g + color.b < 300)
}

test "someone who gets a memo is seen to pull their arms in" {
  set_time_limit(120s)
  tab = open_office()
  tab.click("Show only potted ferns")
  tab.click("Meet the staff")

  // Both looks come when the chair is square to the screen, half a turn apart.
  wait(7s)
  expect shows_outstretched_fern(tab)
  tab.click(wall)
  wait(1200ms)
  expect not shows_outstretched_fern(tab)
}
