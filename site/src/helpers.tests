// What the page tests share. A place on the wall is a seat, a pod or a pixel, and each helper's
// name says which it takes. Seats and pods are a column and a row, and need the whole wall in view.
import json
import test_tabs { BrowserTab, TestColor, css, open_blank_tab, wait }
import ./hunting
import ./rules/ledger { Group, Ledger }
import ./rules/loads { Load }
import ./rules/packing
import ./rules/seating { Pod }

pub const wall = css("#wall")

// Every frame paints a hundred thousand tiles, so the tests make do with a few frames a second.
pub fn open_office(
  address: Str = "/",
  browser: Str = "tab",
  saved: Text? = json.encode(packing.pack(Ledger())),
) -> BrowserTab {
  tab = open_blank_tab(browser: browser)
  tab.set_frame_rate(5)

  // At this density, the middle of every tile is clear of the grout.
  tab.resize(1280, 800, pixel_ratio: 2.0)

  // A test can't write to :unsent before the page loads, so this is a wall from an earlier version.
  tab.store(:local, "wall", saved)
  tab.visit(address)
  wait(400ms)
  tab
}

pub fn open_phone(address: Str = "/", browser: Str = "tab") -> BrowserTab {
  tab = open_office(address: address, browser: browser)
  tab.resize(390, 844, pixel_ratio: 2.0)
  wait(400ms)
  tab
}

// This is for tests that read the saved wall and not the canvas, so it has fewer pixels to paint.
pub fn open_for_ferns() -> BrowserTab {
  tab = open_office()
  tab.resize(1280, 800)
  write_to(tab, :ferns)
  tab
}

pub fn hunt_address(sent: Ledger) -> Text { "/{hunting.fragment_for(sent)}" }

// The address of a hunt in which each of these loads keeps one pod.
pub fn hunt_for_pods(dots: [(Load, Pod)]) -> Text {
  var sent = Ledger()
  for (load, pod) in dots { sent.send(:holders(load), pod) }
  hunt_address(sent)
}

// The pods are those around seats (30, 30) and (150, 90).
pub fn ferns_and_coffee() -> Text {
  hunt_for_pods([(:ferns, pod_number(10, 10)), (:coffee, pod_number(50, 30))])
}

// How far a point is from an element's left and top edges.
pub type Pixel = (F64, F64)

pub fn pod_number(column: Int, row: Int) -> Pod { row * 133 + column }

pub fn middle_seat(column: Int, row: Int) -> (Int, Int) { (column * 3 + 1, row * 3 + 1) }

pub fn seats_in_pod(column: Int, row: Int) -> List<(Int, Int)> {
  List.filled_by(9, place => (column * 3 + place % 3, row * 3 + place / 3))
}

// These two give the pixel in the middle.
pub fn pixel_of_seat(tab: BrowserTab, column: Int, row: Int) -> Pixel {
  box = tab.bounding_box(wall)
  size = min(box.width / 400.0, box.height / 250.0)
  (box.width / 2.0 + (F64(column) - 199.5) * size, box.height / 2.0 + (F64(row) - 124.5) * size)
}

pub fn pixel_of_pod(tab: BrowserTab, column: Int, row: Int) -> Pixel {
  (x, y) = middle_seat(column, row)
  pixel_of_seat(tab, x, y)
}

pub fn point_at_seat(tab: BrowserTab, column: Int, row: Int) {
  (x, y) = pixel_of_seat(tab, column, row)
  tab.point_at(wall, x, y)
}

pub fn point_at_pod(tab: BrowserTab, column: Int, row: Int) {
  (x, y) = pixel_of_pod(tab, column, row)
  tab.point_at(wall, x, y)
}

pub type Input = mouse | finger

pub fn put_down(tab: BrowserTab, input: Input, pixel: Pixel, target: Str = wall) {
  if input == :finger { return tab.finger_down(target, pixel.0, pixel.1) }
  tab.point_at(target, pixel.0, pixel.1)
  tab.pointer_down()
}

pub fn slide_to(tab: BrowserTab, input: Input, pixel: Pixel) {
  if input == :finger { return tab.finger_move(wall, pixel.0, pixel.1) }
  tab.point_at(wall, pixel.0, pixel.1)
}

pub fn lift_off(tab: BrowserTab, input: Input) {
  if input == :finger { tab.finger_up() } else { tab.pointer_up() }
}

pub fn click_pixel(tab: BrowserTab, pixel: Pixel, input: Input = :mouse, target: Str = wall) {
  put_down(tab, input, pixel, target: target)
  lift_off(tab, input)
}

pub fn click_seat(tab: BrowserTab, column: Int, row: Int) {
  drag_through_seats(tab, [(column, row)])
}

pub fn click_pod(tab: BrowserTab, column: Int, row: Int) { drag_through_pods(tab, [(column, row)]) }

pub fn drag_through_seats(tab: BrowserTab, seats: [(Int, Int)]) {
  for index, (column, row) in seats {
    point_at_seat(tab, column, row)
    if index == 0 { tab.pointer_down() }
  }

  tab.pointer_up()
}

pub fn drag_through_pods(tab: BrowserTab, pods: [(Int, Int)]) {
  drag_through_seats(tab, pods.map(((column, row)) => middle_seat(column, row)))
}

pub fn write_to(tab: BrowserTab, load: Load) { tab.type("To", "Staff with {load.label}") }

pub fn shred(tab: BrowserTab) {
  tab.click("Shred all")
  tab.click("Shred")
}

// Takes the pointer's outline off the wall, and waits for one tuck.
pub fn settle(tab: BrowserTab) {
  tab.hover(css("h1"))
  wait(2400ms)
}

pub fn color_at_seat(tab: BrowserTab, column: Int, row: Int) -> TestColor {
  (x, y) = pixel_of_seat(tab, column, row)
  tab.color_at(wall, x, y)
}

pub fn color_at_pod(tab: BrowserTab, column: Int, row: Int) -> TestColor {
  (x, y) = pixel_of_pod(tab, column, row)
  tab.color_at(wall, x, y)
}

// Tiles of one glaze differ a little in shade, but much less than the smallest gain changes them.
pub fn is_same_glaze(a: TestColor, b: TestColor) -> Bool {
  (a.r - b.r).abs() <= 10 and (a.g - b.g).abs() <= 10 and (a.b - b.b).abs() <= 10
}

// At how many of its nine seats a pod differs from the top left one. A filtered pod is one glossy
// tile, so each seat is compared with the one that catches the same light.
pub fn out_of_step_in_pod(tab: BrowserTab, column: Int, row: Int) -> Int {
  seats_in_pod(column, row).count(((x, y)) => {
    not is_same_glaze(color_at_seat(tab, x, y), color_at_seat(tab, x % 3, y % 3))
  })
}

pub fn out_of_step_around_seat(tab: BrowserTab, column: Int, row: Int) -> Int {
  out_of_step_in_pod(tab, column / 3, row / 3)
}

pub data PersonnelFile {
  employee: Int,
  load: Text,
  speed: Text,
  inertia: Text,
  momentum: Text,
  memos: Int,
}

// The file that's open, with each line found by its label.
pub fn open_file(tab: BrowserTab) -> PersonnelFile {
  lines = tab.texts(css("[aria-label='Personnel file'] :is(h2, dt, dd)"))
  PersonnelFile {
    employee: number_in(lines[0].replace("Employee ", "")),
    load: line_after(lines, "Load"),
    speed: line_after(lines, "Speed"),
    inertia: line_after(lines, "Inertia"),
    momentum: line_after(lines, "Momentum"),
    memos: number_in(line_after(lines, "Memos")),
  }
}

fn line_after(lines: [Text], label: Str) -> Text {
  lines[(lines.find_where(line => line == label) else panic("the file has that line")) + 1]
}

fn number_in(text: Str) -> Int { text.replace(",", "").to_int() else panic("it's a number") }

// How many memos this person's file shows.
pub fn memos_at_seat(tab: BrowserTab, column: Int, row: Int) -> Int {
  point_at_seat(tab, column, row)
  open_file(tab).memos
}

// How many memos the file shows for this load's holder in a pod. It leaves the filter on.
pub fn memos_in_pod(tab: BrowserTab, load: Load, column: Int, row: Int) -> Int {
  tab.click("Show only {load.label}")
  (x, y) = middle_seat(column, row)
  memos_at_seat(tab, x, y)
}

pub fn score(tab: BrowserTab) -> Text { tab.texts(css(".score")).join("") }

pub fn saved_wall(tab: BrowserTab) -> Ledger {
  text = tab.stored(:unsent, "wall") else return Ledger()
  json.try_decode<Ledger>(text) else panic("the saved wall can be read")
}

// Each count that's in a group's picture, from the lowest, with how many pods have it.
pub fn tally(sent: Ledger, group: Group) -> List<(Int, Int)> {
  var pods = Map<Int, Int>()
  for count in sent.layer(group) {
    if count > 0 { pods.get_or_insert(count, 0) += 1 }
  }

  pods.map((count, size) => (count, size)).sorted()
}

pub fn ferns(tab: BrowserTab) -> List<(Int, Int)> { tally(saved_wall(tab), :holders(:ferns)) }

pub const question = css("dialog.confirm")

// Has a question asked three times, and declines it with Escape, with Enter and with Keep.
pub fn decline_in_every_way(tab: BrowserTab, yes: Str, ask: fn(), expect_no_change: fn()) {
  for answer in ["escape", "enter", "Keep"] {
    ask()
    expect tab.texts(css("dialog.confirm button")) == ["Keep", yes] and tab.is_focused("Keep")
    if answer == "Keep" { tab.click(answer) } else { tab.press(answer) }
    expect not tab.is_visible(question)
    expect_no_change()
  }
}
