import test_tabs { BrowserTab, css, role, wait }
import ./helpers {
  click_seat, hunt_for_pods, open_file, open_for_ferns, open_office, out_of_step_around_seat,
  pixel_of_seat, pod_number, point_at_pod, point_at_seat, score, seats_in_pod, settle, wall,
}
import ./rules/loads { Load }

with test_tabs

// The goldfish keep one pod, at seat (30, 30).
fn one_dot() -> Text { hunt_for_pods([(:goldfish, pod_number(10, 10))]) }

test "two pictures are hidden in a link, and a friend finds them" {
  set_time_limit(120s)
  mine = open_office()
  mine.type("Size", "1")
  click_seat(mine, 300, 90)
  mine.type("To", "Staff with potted ferns")
  click_seat(mine, 30, 30)
  mine.type("To", "Staff with farewell cakes")
  click_seat(mine, 150, 90)
  mine.click("Hide it for a friend")
  expect mine.texts(css("figcaption")) == ["Cakes", "Ferns"]
  mine.click("Copy link")
  link = mine.copied() else panic("the link was copied")
  mine.close()

  tab = open_office(address: "/#{link.cut('#').1 else ""}", browser: "friend")
  expect score(tab) == "0 of 2 found, in 0 audits"
  tab.press("]")
  click_seat(tab, 30, 30)
  expect tab.has_text(css(".guidance"), "only doing busywork")
  tab.click("Show only potted ferns")
  click_seat(tab, 300, 90)
  expect tab.has_text(css(".guidance"), "but not there")
  click_seat(tab, 30, 30)
  click_seat(tab, 30, 30)
  expect score(tab) == "1 of 2 found, in 2 audits"
  expect tab.attribute(css("figure path:first-child"), "d") == "M10 10h1v1h-1z"
  tab.click("Show only farewell cakes")
  click_seat(tab, 150, 90)
  expect score(tab) == "2 of 2 found, in 3 audits"
  expect tab.texts(css("figcaption")) == ["Ferns", "Cakes"]
  expect tab.texts(css("button:has(.outcome:not(.found)) b")) == ["Staplers"]
  expect tab.has_text(css(".finding"), "Meets expectations.")
}

test "a hunt is confetti all over, and crisp through the right filter" {
  set_time_limit(120s)
  tab = open_office(address: one_dot())
  expect out_of_step_around_seat(tab, 300, 200) > 4
  tab.click("Show only goldfish bowls")
  wait(600ms)
  expect [27, 30, 33].map(column => out_of_step_around_seat(tab, column, 30)) == [0, 9, 0]
}

// The loads of those in a pod whose files show no memos.
fn idle_loads_in_pod(tab: BrowserTab, column: Int, row: Int) -> List<Text> {
  var idle = List<Text>()
  for (x, y) in seats_in_pod(column, row) {
    point_at_seat(tab, x, y)
    file = open_file(tab)
    if file.memos == 0 { idle.push(file.load) }
  }

  idle
}

test "anyone whose file shows no memos is in on it" {
  set_time_limit(120s)
  tab = open_office(address: one_dot())
  expect tab.has_text(css(".finding"), "Anyone whose file shows no memos is in on it.")
  expect idle_loads_in_pod(tab, 100, 30) == ["2 goldfish bowls, 15.0 kg"]
  expect idle_loads_in_pod(tab, 10, 10).is_empty()
}

test "a hunt doesn't show the outline of the words that were last typed, which may be the secret" {
  set_time_limit(120s)
  tab = open_office()
  tab.click("Words")
  tab.type("Re", "T")
  tab.click("Pause")
  tab.click("Practice hunt")
  wait(400ms)
  (x, y) = pixel_of_seat(tab, 52, 61)
  before = List.filled_by(24, step => tab.color_at(wall, x + F64(step), y))
  point_at_seat(tab, 61, 61)
  wait(400ms)
  expect List.filled_by(24, step => tab.color_at(wall, x + F64(step), y)) == before
}

test "nothing that's done in a hunt touches one's own wall" {
  set_time_limit(120s)
  tab = open_office()
  click_seat(tab, 90, 30)
  saved = tab.stored(:unsent, "wall")
  tab.click("Show only staplers")
  tab.click("Practice hunt")
  expect score(tab) == "0 of 3 found, in 0 audits"
  click_seat(tab, 150, 30)
  expect tab.has_text(css(".guidance"), "Filter by a load first.")
  tab.press("ctrl+z")
  tab.click("Back to my wall")
  settle(tab)
  expect tab.stored(:unsent, "wall") == saved
  expect [90, 150].map(column => out_of_step_around_seat(tab, column, 30)) == [9, 0]
  tab.back()
  expect score(tab) == "0 of 3 found, in 0 audits"
}

test "a link that's been cut short says so, and shows one's own wall" {
  set_time_limit(120s)
  link = one_dot()
  tab = open_office(address: link[..link.size - 2])
  expect tab.has_text(css(".toast"), "damaged in the internal mail")
  expect tab.is_visible("Brush")
}

test "a stroke that's under way when Back opens a hunt draws no more on one's own wall" {
  set_time_limit(120s)
  tab = open_office(address: one_dot())
  tab.click("Back to my wall")
  point_at_seat(tab, 90, 30)
  tab.pointer_down()
  tab.back()
  expect score(tab) == "0 of 1 found, in 0 audits"
  point_at_seat(tab, 150, 30)
  tab.pointer_up()
  tab.forward()
  settle(tab)
  expect [90, 150].map(column => out_of_step_around_seat(tab, column, 30)) == [9, 0]
}

test "a finger that's down when Back opens a hunt sends no memo as it lifts" {
  set_time_limit(120s)
  tab = open_office(address: one_dot())
  tab.click("Back to my wall")
  tab.finger_down(wall, 300.0, 300.0)
  tab.back()
  expect score(tab) == "0 of 1 found, in 0 audits"
  tab.finger_up()
  tab.forward()
  expect tab.is_disabled("Undo")
}

test "a new hunt doesn't open with the last one's verdict" {
  set_time_limit(120s)
  tab = open_office(address: one_dot())
  tab.click("Show only staplers")
  click_seat(tab, 30, 30)
  expect tab.has_text(css(".guidance"), "only doing busywork")
  tab.click("Practice hunt")
  expect tab.has_text(css(".guidance"), "There's more to this wall than confetti.")
}

fn guidance(tab: BrowserTab) -> Text { tab.texts(css(".guidance")).join("") }

test "Space and Enter make guesses, and the appraisal goes by the audits that were wasted" {
  set_time_limit(120s)
  (wasted, appraisal) =
    each((0, "Exceeds expectations."), (3, "Thorough."), (5, "Leaves no chair unturned."))
  tab = open_for_ferns()
  tab.visit("/#hunt=AYymBw6EBBaABBaABBaEBA7QtRENhAQVgAQVgAQVhAQNxPwB")
  wait(400ms)
  decoys: List<Load> = [:staplers, :phones, :binders, :cakes, :trophies]
  for load in decoys[..wasted] { tab.click("Show only {load.label}") }
  tab.click("Show only potted ferns")
  point_at_pod(tab, 30, 20)
  tab.press_in(wall, "space")
  expect guidance(tab).starts_with("Found one.")
  tab.press("enter")
  expect guidance(tab) == "That one is already on file."
  tab.click("Show only coffee pots")
  point_at_pod(tab, 100, 60)
  tab.press_in(wall, "space")
  expect guidance(tab).starts_with("You've found everything.")
  expect tab.texts(css(".finding"))[0].starts_with(appraisal)
  expect not tab.is_visible(role(:region, "Memo"))
  tab.click("Hide some of your own")
  expect tab.is_visible(role(:region, "Memo"))
}
