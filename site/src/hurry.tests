// The Hurry button, from the page's side.
import test_tabs { BrowserTab, css, role, wait }
import ./helpers {
  click_pod, color_at_seat, memos_in_pod, open_file, open_office, open_phone, pod_number,
  saved_wall, write_to,
}
import ./paint/glaze
import ./rules/ledger { Ledger }
import ./rules/loads { Load }
import ./rules/scatter { scatter }
import ./rules/seating { Seat }
import ./rules/spin
import ./rules/wall { Wall }

with test_tabs

type Hurry = disabled | ready | pressed

fn hurry(tab: BrowserTab) -> Hurry {
  is_pressed = tab.attribute("Hurry", "aria-pressed") == "true"
  if tab.is_enabled("Hurry") {
    return if is_pressed { :pressed } else { :ready }
  }

  expect not is_pressed
  :disabled
}

// The dab is at (60, 40).
fn dab_in_final(load: Load, browser: Str = "tab") -> BrowserTab {
  tab = open_office(browser: browser)
  write_to(tab, load)
  tab.click("Final")
  click_pod(tab, 60, 40)
  tab
}

// Which way someone faces, in whole degrees, going by their tile. It needs the filter to be off,
// since a larger tile has a gloss over its glaze.
fn facing(tab: BrowserTab, seat: Seat) -> Int {
  seen = color_at_seat(tab, seat % seating.columns, seat / seating.columns)
  for degrees in 0..360 {
    color = glaze.tile(degrees * (spin.full_turn / 360), scatter(seat, 1, glaze.shade_count))
    if seen.r == color.red and seen.g == color.green and seen.b == color.blue { return degrees }
  }

  panic("the tile has a glaze")
}

// A pod's holder is cruising with this many memos, and this far ahead of the background.
fn expect_holder(tab: BrowserTab, load: Load, pod: (Int, Int), memos: Int, degrees: Int) {
  expect memos_in_pod(tab, load, pod.0, pod.1) == memos and open_file(tab).speed == "4.00 rpm"
  tab.press("0")
  tab.hover(css("h1"))
  wait(1s)
  holder = Wall(Ledger()).holder(load, pod_number(pod.0, pod.1))

  // There's a glaze for each whole degree, so the difference of two may be one out.
  lead = (facing(tab, holder) - facing(tab, 0)).floor_mod(360)
  expect (lead - degrees).abs() <= 1
}

test "Hurry is enabled just while someone has a tuck to finish" {
  set_time_limit(120s)
  tab = open_office()
  expect hurry(tab) == :disabled
  tab.click("Pause")
  tab.press("h")
  expect hurry(tab) == :disabled and tab.is_visible("Resume")
  tab.click(role(:button, "Resume"))
  write_to(tab, :ferns)
  click_pod(tab, 60, 40)
  expect hurry(tab) == :ready
  wait(1800ms)
  expect hurry(tab) == :ready
  wait(700ms)
  expect hurry(tab) == :disabled
}

test "a hurry brings the staplers' Final in three seconds, and changes nothing in the drawing" {
  set_time_limit(120s)
  waited = dab_in_final(:staplers, browser: "waited")
  (saved, link) = (waited.stored(:unsent, "wall"), link_of(waited))
  waited.close()

  tab = dab_in_final(:staplers)
  tab.click("Hurry")
  expect hurry(tab) == :pressed
  wait(2700ms)
  expect hurry(tab) == :pressed
  wait(800ms)
  expect hurry(tab) == :disabled
  expect_holder(tab, :staplers, (60, 40), 9, 259)

  expect tab.stored(:unsent, "wall") == saved and link_of(tab) == link
  tab.click("Undo")
  expect saved_wall(tab).is_blank() and tab.is_disabled("Undo")
  tab.click("Redo")
  wait(17s)
  expect hurry(tab) == :ready
  wait(2s)
  expect hurry(tab) == :disabled
}

// This leaves out the host, since each of a test's browsers has its own.
fn link_of(tab: BrowserTab) -> Text {
  tab.click("Hide it for a friend")
  link = tab.value("Link").cut('#').1 else panic("a link holds a hunt")
  tab.press("escape")
  link
}

test "a memo that's sent during a hurry is hurried too" {
  set_time_limit(120s)
  tab = dab_in_final(:staplers)
  tab.click("Hurry")
  wait(2s)
  click_pod(tab, 20, 20)
  wait(2500ms)
  expect hurry(tab) == :pressed
  wait(1s)
  expect hurry(tab) == :disabled
  for pod in [(60, 40), (20, 20)] { expect_holder(tab, :staplers, pod, 9, 259) }
}

test "a second press or Pause ends a hurry, and what's left goes at the usual pace" {
  set_time_limit(120s)
  tab = dab_in_final(:staplers)
  tab.click("Hurry")
  wait(1s)
  for button in each("Hurry", "Pause Resume").words() {
    tab.click(button)
    expect hurry(tab) == :ready
  }

  wait(11s)
  expect hurry(tab) == :ready
  wait(2s)
  expect hurry(tab) == :disabled
  expect_holder(tab, :staplers, (60, 40), 9, 259)
}

test "on a phone, Hurry is beside Pause, ends a pause and hurries a whole wall" {
  set_time_limit(120s)
  tab = open_phone()
  write_to(tab, :ferns)
  tab.click("Final")
  tab.click("Fill")
  click_pod(tab, 60, 40)
  tab.click("Pause")
  tab.tap("Hurry")
  expect hurry(tab) == :pressed and tab.is_visible("Pause")
  wait(2500ms)
  expect hurry(tab) == :disabled
  for (column, row) in [(0, 0), (60, 40), (132, 82)] {
    expect memos_in_pod(tab, :ferns, column, row) == 6 and open_file(tab).speed == "4.00 rpm"
  }

  [first, pause, last] = ["Meet the staff", "Pause", "Hurry"].map(it => tab.bounding_box(it))
    else panic("there are three")
  expect first.y == pause.y and pause.y == last.y
  expect first.x >= 0.0 and last.x + last.width <= 390.0
  expect not tab.overflows_horizontally(css("html"))
}

test "there's no hurrying in a hunt, and opening one ends a hurry" {
  set_time_limit(120s)
  tab = dab_in_final(:staplers)
  if each(false, true) { tab.click("Hurry") }
  tab.click("Practice hunt")
  expect hurry(tab) == :disabled
  tab.press("h")
  expect hurry(tab) == :disabled
  wait(2s)
  tab.click("Back to my wall")
  expect hurry(tab) == :ready
  wait(15s)
  expect hurry(tab) == :ready
}

test "H hurries staff who are filtered out" {
  set_time_limit(120s)
  tab = dab_in_final(:monitors)
  tab.click("Show only potted ferns")
  tab.press("h")
  expect hurry(tab) == :pressed
  wait(3s)
  expect hurry(tab) == :disabled
  expect_holder(tab, :monitors, (60, 40), 7, 273)
}

test "an H that's held is one press, and one that's typed in a field is none" {
  set_time_limit(120s)
  tab = dab_in_final(:staplers)
  tab.key_down("h")
  tab.key_repeat("h")
  expect hurry(tab) == :pressed
  tab.key_up("h")
  tab.press("h")
  expect hurry(tab) == :ready
  tab.click("Words")
  for field in ["Re", "To"] {
    tab.press_in(field, "h")
    expect hurry(tab) == :ready
  }
}

test "the keys still work once Hurry has been disabled under the focus" {
  set_time_limit(120s)
  tab = dab_in_final(:ferns)
  tab.click("Hurry")
  wait(2500ms)
  expect hurry(tab) == :disabled
  tab.press("ctrl+z")
  expect saved_wall(tab).is_blank()
}

test "a hurry leaves Redo alone, and ends as soon as Undo leaves nobody a tuck" {
  set_time_limit(120s)
  tab = dab_in_final(:ferns)
  click_pod(tab, 20, 20)
  tab.click("Undo")
  tab.click("Hurry")
  wait(400ms)
  expect hurry(tab) == :pressed and tab.is_enabled("Redo")

  // No frame comes between these two.
  tab.click("Undo")
  tab.click("Redo")
  expect hurry(tab) == :ready
  wait(11s)
  expect hurry(tab) == :ready
}

test "another tab doesn't hurry, and a reload forgets a hurry" {
  set_time_limit(120s)
  other = open_office()
  tab = dab_in_final(:staplers)
  tab.click("Hurry")
  wait(3500ms)
  expect hurry(tab) == :disabled and hurry(other) == :ready

  // The other tab's memo is hurried only here.
  click_pod(tab, 20, 20)
  tab.click("Hurry")
  click_pod(other, 40, 20)
  wait(400ms)
  expect hurry(tab) == :pressed and hurry(other) == :ready
  other.close()

  tab.reload()
  wait(400ms)
  expect hurry(tab) == :disabled
  click_pod(tab, 90, 20)
  wait(1800ms)
  expect hurry(tab) == :ready
}

test "H doesn't end a pause in a hunt" {
  set_time_limit(120s)
  tab = dab_in_final(:staplers)
  tab.click("Practice hunt")
  tab.press("p")
  tab.press("h")
  expect hurry(tab) == :disabled and tab.is_visible("Resume")
}

test "the greeting can be hurried" {
  set_time_limit(120s)
  tab = open_office(saved: none)
  tab.click("Hurry")
  expect hurry(tab) == :pressed
}
