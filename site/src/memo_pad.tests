import test_tabs { BrowserTab, TestColor, css, wait }
import ./helpers {
  click_pixel, click_pod, color_at_pod, color_at_seat, decline_in_every_way, drag_through_pods,
  ferns_and_coffee, is_same_glaze, memos_in_pod, open_file, open_office, open_phone, pod_number,
  point_at_seat, question, saved_wall, seats_in_pod, shred, tally, wall, write_to,
}
import ./paint/glaze
import ./rules/scatter { scatter }
import ./rules/seating

with test_tabs

fn draw_cross(tab: BrowserTab) {
  drag_through_pods(tab, [(20, 20), (40, 20)])
  drag_through_pods(tab, [(30, 10), (30, 30)])
}

test "strokes that cross add up only with Pile on, and a dab that changes nothing is no step" {
  set_time_limit(120s)
  tab = open_office()
  write_to(tab, :ferns)
  expect tab.texts(css("[aria-label=Ink] [aria-pressed=true]")) == ["Routine"]
  draw_cross(tab)
  expect [20, 30].map(column => memos_in_pod(tab, :ferns, column, 20)) == [1, 1]
  tab.click("Pause")
  click_pod(tab, 30, 20)
  expect tab.is_visible("Resume")
  for _ in 0..2 { tab.click("Undo") }
  expect saved_wall(tab).is_blank() and tab.is_disabled("Undo")

  tab.click("Eraser")
  click_pod(tab, 30, 20)
  expect tab.is_disabled("Undo") and tab.is_enabled("Redo")

  tab.click("Pile on")
  draw_cross(tab)
  expect [20, 30].map(column => memos_in_pod(tab, :ferns, column, 20)) == [1, 2]
}

// The glaze of the pod at (60, 40), with the clock stopped.
fn paused_glaze(tab: BrowserTab) -> TestColor {
  tab.click("Pause")
  tab.hover(css("h1"))
  wait(400ms)
  color_at_pod(tab, 60, 40)
}

// The column of a pod to the left of that one, whose staplers' tile was fired in the same shade.
fn column_in_same_shade() -> Int {
  loads = seating.hand_out_loads()
  shades = List.filled_by(61, column => {
    seats = List.filled_by(9, place => seating.seat_in(pod_number(column, 40), place))
    holder = seats.first_where(seat => loads[seat] == :staplers) else panic("each pod has one")
    scatter(holder, 1, glaze.shade_count)
  })

  shades[..50].find(shades[60]) else panic("there are only a few shades")
}

// Whether the background comes round to that pod's glaze, once it has turned this far.
fn is_cruising_ahead(tab: BrowserTab, degrees: Int) -> Bool {
  expect open_file(tab).speed == "4.00 rpm"
  ahead = paused_glaze(tab)
  tab.click("Resume")
  wait(15s * degrees / 360 + 200ms)
  is_same_glaze(ahead, color_at_pod(tab, column_in_same_shade(), 40))
}

test "an ink's added memos take a tuck each with no jump, and its removed ones go at once" {
  set_time_limit(120s)
  tab = open_office()
  write_to(tab, :staplers)
  tab.click("Show only staplers")
  for (ink, memos, time, degrees) in [("Urgent", 6, 12s, 172), ("Final", 9, 6s, 259)] {
    before = paused_glaze(tab)
    tab.click(ink)
    click_pod(tab, 60, 40)
    expect paused_glaze(tab) == before and memos_in_pod(tab, :staplers, 60, 40) == memos
    tab.click("Resume")
    wait(time - 400ms)
    expect open_file(tab).speed != "4.00 rpm"
    wait(800ms)
    expect is_cruising_ahead(tab, degrees)
  }

  tab.click("Routine")
  click_pod(tab, 60, 40)
  expect memos_in_pod(tab, :staplers, 60, 40) == 3 and is_cruising_ahead(tab, 86)
  tab.click("Undo")
  expect memos_in_pod(tab, :staplers, 60, 40) == 9
}

test "a stamp's second tone takes the next ink" {
  set_time_limit(120s)
  tab = open_office()
  write_to(tab, :trophies)
  tab.click("Stamp")
  tab.click("Heart")
  tab.type("Size", "1")
  tallies = ["Final", "Routine", "Eraser", "Pile on"].map(ink => {
    tab.click(ink)
    click_pod(tab, 66, 41)
    expect saved_wall(tab).is_blank() == (ink == "Eraser")
    tally(saved_wall(tab), :holders(:trophies))
  })

  expect tallies == [[(1, 5), (6, 124)], [(1, 124), (5, 5)], [], [(1, 124), (2, 5)]]
}

test "words take the ink too" {
  set_time_limit(120s)
  tab = open_office()
  write_to(tab, :monitors)
  tab.click("Words")
  tab.type("Re", "t")
  tab.type("Size", "1")
  tab.click("Final")
  click_pod(tab, 66, 41)
  expect tally(saved_wall(tab), :holders(:monitors)) == [(7, 11)]
}

test "everyone answers their load's memos and all staff's, and Eraser clears only one of those" {
  set_time_limit(120s)
  tab = open_office()
  readers: List<Load> = [:ferns, :coffee, :staplers]
  click_pod(tab, 60, 40)
  write_to(tab, :ferns)
  tab.click("Urgent")
  click_pod(tab, 60, 40)
  write_to(tab, :coffee)
  tab.click("Routine")
  click_pod(tab, 60, 40)
  expect readers.map(load => memos_in_pod(tab, load, 60, 40)) == [3, 3, 1]
  write_to(tab, :ferns)
  tab.click("Eraser")
  click_pod(tab, 60, 40)
  expect readers.map(load => memos_in_pod(tab, load, 60, 40)) == [1, 3, 1]
  tab.type("To", "All staff")
  click_pod(tab, 60, 40)
  expect readers.map(load => memos_in_pod(tab, load, 60, 40)) == [0, 2, 0]
  tab.click("Pictures")
  expect tab.texts(css("dialog h3")) == ["Staff with coffee pots"]
  tab.click("Close")
  tab.click("Hide it for a friend")
  expect tab.has_text(css("dialog"), "This link hides 1 picture.")
}

fn swatch_color(tab: BrowserTab, ink: Str, part: Str) -> TestColor {
  position = inks.all.find_where(it => it.label() == ink) else panic("there's such an ink")
  fill = tab.attribute(css(".inks button:nth-child({position + 1}) {part}"), "fill") else ""
  [r, g, b] = fill[4..fill.size - 1].words().list().filter_map(word => word.to_int())
    else panic("it has three channels")
  TestColor { r, g, b, a: 255 }
}

test "the swatches show each ink and the background as the wall does, with the ferns for all staff" {
  set_time_limit(120s)
  (to, load) = each(("All staff", Load.ferns), ("Staff with coffee pots", Load.coffee))
  tab = open_office()
  tab.type("To", to)
  names = ["Routine", "Urgent", "Final"]
  for index, ink in names {
    tab.click(ink)
    click_pod(tab, 20 + 20 * index, 40)
  }

  // A reload finishes the tucks.
  tab.reload()
  tab.type("To", to)
  tab.hover(css("h1"))
  wait(2s)
  for index, ink in names {
    seats = seats_in_pod(20 + 20 * index, 40)
    (column, row) = seats.first_where(((x, y)) => {
      point_at_seat(tab, x, y)
      open_file(tab).load.contains(load.label)
    }) else panic("every pod has every load")

    tab.hover(css("h1"))
    wait(400ms)
    expect is_same_glaze(swatch_color(tab, ink, "circle"), color_at_seat(tab, column, row))
    expect is_same_glaze(swatch_color(tab, ink, "rect"), color_at_seat(tab, 1, 1))
  }
}

test "a fill stops at its own group's outline, even where that joins only by corners" {
  set_time_limit(120s)
  tab = open_office()
  tab.type("Size", "1")
  drag_through_pods(tab, [(0, 40), (132, 40)])
  write_to(tab, :cakes)
  drag_through_pods(tab, [(50, 30), (60, 40), (50, 50), (40, 40), (50, 30)])
  outline = saved_wall(tab)
  expect tab.is_visible("Size") and tally(outline, :all_staff) == [(1, 133)]
  tab.click("Fill")
  expect not tab.is_visible("Size")
  tab.click("Urgent")
  click_pod(tab, 50, 40)
  tab.click("Final")
  click_pod(tab, 0, 0)
  var filled = saved_wall(tab)
  expect tally(filled, :holders(:cakes)) == [(1, 40), (2, 181), (3, 10_818)]
  tab.click("Eraser")
  click_pod(tab, 60, 40)
  filled.set(:holders(:cakes), pod_number(60, 40), 0)
  expect saved_wall(tab) == filled and filled.layer(:all_staff) == outline.layer(:all_staff)
  for _ in 0..3 { tab.click("Undo") }
  expect saved_wall(tab) == outline
}

test "Space and Enter fill once each, a drag fills once, and off the wall nothing happens" {
  set_time_limit(120s)
  tab = open_office()
  tab.resize(1280, 600)
  wait(400ms)
  tab.click("Fill")
  tab.click("Pile on")
  click_pixel(tab, (5.0, 100.0))
  expect tab.is_disabled("Undo")

  // The arrow brings the pointer back onto the wall.
  for key in ["right", "space", "enter"] { tab.press_in(wall, key) }
  drag_through_pods(tab, [(20, 20), (40, 20)])
  expect tally(saved_wall(tab), :all_staff) == [(3, 11_039)]
}

test "at 1280 by 800, the memo pad and the file fit without scrolling" {
  set_time_limit(120s)
  tab = open_office()
  for step in 0..40 {
    point_at_seat(tab, step * 10, step * 6)
    (file, room) =
      (tab.bounding_box(css("[aria-label='Personnel file']")), tab.bounding_box(css("aside")))
    expect file.y + file.height <= room.y + room.height <= 800.0
  }
}

test "Shred all asks first, and only Shred changes anything" {
  set_time_limit(120s)
  tab = open_phone()
  click_pixel(tab, (150.0, 120.0))
  first_dab = saved_wall(tab)
  click_pixel(tab, (250.0, 60.0))
  tab.click("Undo")
  tab.click("Pause")
  decline_in_every_way(
    tab,
    "Shred",
    () => {
      tab.click("Shred all")
      expect tab.has_text(question, "Every picture on the wall will go.")
      expect tab.has_text(question, "Undo can't bring them back after a reload.")

      // Nor do the shortcuts reach the wall behind the question.
      for key in ["ctrl+z", "p"] { tab.press(key) }
    },
    () => {
      expect not tab.is_visible(css("dialog")) and saved_wall(tab) == first_dab
      expect tab.is_visible("Resume") and tab.is_enabled("Redo")
    },
  )

  shred(tab)
  expect saved_wall(tab).is_blank()
  tab.press("ctrl+z")
  expect saved_wall(tab) == first_dab and not first_dab.is_blank()
}

test "Back takes the question away, and shreds nothing" {
  set_time_limit(120s)
  tab = open_phone(address: ferns_and_coffee())
  tab.click("Back to my wall")
  click_pixel(tab, (150.0, 120.0))
  tab.click("Shred all")
  tab.back()
  expect not tab.is_visible(css("dialog")) and not saved_wall(tab).is_blank()
}
