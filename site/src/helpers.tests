import json
import test_tabs { BrowserTab, TestColor, css, open_blank_tab, wait }
import ./hunting
import ./rules/ledger { Group, Ledger }
import ./rules/loads { Load }
import ./rules/packing

pub const wall = css("#wall")

// Every frame paints a hundred thousand tiles, so the tests make do with a few frames a second.
pub fn open_office(
  address: Str = "/",
  browser: Str = "tab",
  saved: Text? = json.encode(packing.pack(Ledger())),
) -> BrowserTab {
  tab = open_blank_tab(browser: browser)
  tab.set_frame_rate(5)

  // At this density, the middle of every tile is clear of the grout.
  tab.resize(1280, 800, pixel_ratio: 2.0)

  // A test can't write to :unsent before the page loads, so this is a wall from an earlier version.
  tab.store(:local, "wall", saved)
  tab.visit(address)
  wait(400ms)
  tab
}

pub fn open_phone(address: Str = "/", browser: Str = "tab") -> BrowserTab {
  tab = open_office(address: address, browser: browser)
  tab.resize(390, 844, pixel_ratio: 2.0)
  wait(400ms)
  tab
}

// A hunt in which the ferns keep the pod at seat (30, 30), and the coffee pots that at (150, 90).
pub fn ferns_and_coffee() -> Text {
  var sent = Ledger()
  sent.send(:holders(:ferns), 10 * 133 + 10)
  sent.send(:holders(:coffee), 30 * 133 + 50)
  "/{hunting.fragment_for(sent)}"
}

pub fn score(tab: BrowserTab) -> Text { tab.texts(css(".score")).join("") }

pub fn click_at(tab: BrowserTab, x: F64, y: F64) {
  tab.point_at(wall, x, y)
  tab.pointer_down()
  tab.pointer_up()
}

pub fn saved_wall(tab: BrowserTab) -> Ledger {
  text = tab.stored(:unsent, "wall") else return Ledger()
  json.try_decode<Ledger>(text) else panic("the saved wall can be read")
}

// Where the middle of a seat is on the canvas, while the whole wall is in view.
pub fn spot(tab: BrowserTab, column: Int, row: Int) -> (F64, F64) {
  box = tab.bounding_box(wall)
  size = min(box.width / 400.0, box.height / 250.0)
  (box.width / 2.0 + (F64(column) - 199.5) * size, box.height / 2.0 + (F64(row) - 124.5) * size)
}

pub fn color_of(tab: BrowserTab, column: Int, row: Int) -> TestColor {
  (x, y) = spot(tab, column, row)
  tab.color_at(wall, x, y)
}

// Tiles of one glaze differ a little in shade, but much less than the smallest gain changes them.
pub fn is_same_glaze(a: TestColor, b: TestColor) -> Bool {
  (a.r - b.r).abs() <= 10 and (a.g - b.g).abs() <= 10 and (a.b - b.b).abs() <= 10
}

pub fn point(tab: BrowserTab, column: Int, row: Int) {
  (x, y) = spot(tab, column, row)
  tab.point_at(wall, x, y)
}

// How many memos this person's file shows.
pub fn memos_at(tab: BrowserTab, column: Int, row: Int) -> Int? {
  point(tab, column, row)
  tab.texts(css("dd"))[4].to_int()
}

pub fn drag_along(tab: BrowserTab, seats: [(Int, Int)]) {
  for index, (column, row) in seats {
    point(tab, column, row)
    if index == 0 { tab.pointer_down() }
  }

  tab.pointer_up()
}

// Takes the pointer's outline off the wall, and waits for one tuck.
pub fn settle(tab: BrowserTab) {
  tab.hover(css("h1"))
  wait(2400ms)
}

// At how many of its nine seats a pod differs from the top left one. A filtered pod is one glossy
// tile, so each seat is compared with the one that catches the same light.
pub fn out_of_step(tab: BrowserTab, column: Int, row: Int) -> Int {
  List.filled_by(9, place => (place % 3, place / 3)).count(((x, y)) => {
    not is_same_glaze(color_of(tab, column / 3 * 3 + x, row / 3 * 3 + y), color_of(tab, x, y))
  })
}

// Draws through these pods, each of which is a column and a row.
pub fn draw_through(tab: BrowserTab, pods: [(Int, Int)]) {
  drag_along(tab, pods.map(((column, row)) => (column * 3 + 1, row * 3 + 1)))
}

pub fn dab(tab: BrowserTab, column: Int, row: Int) { draw_through(tab, [(column, row)]) }

pub fn write_to(tab: BrowserTab, load: Load) { tab.type("To", "Staff with {load.label}") }

// How many memos the file shows for this load's holder in a pod. It leaves the filter on.
pub fn file_at(tab: BrowserTab, load: Load, column: Int, row: Int) -> Int? {
  tab.click("Show only {load.label}")
  memos_at(tab, column * 3 + 1, row * 3 + 1)
}

// Each count that's in a group's picture, from the lowest, with how many pods have it.
pub fn tally(sent: Ledger, group: Group) -> List<(Int, Int)> {
  var pods = Map<Int, Int>()
  for count in sent.layer(group) {
    if count > 0 { pods.get_or_insert(count, 0) += 1 }
  }

  pods.map((count, size) => (count, size)).sorted()
}

// This is for tests that read the saved wall and not the canvas, so it has fewer pixels to paint.
pub fn open_for_ferns() -> BrowserTab {
  tab = open_office()
  tab.resize(1280, 800)
  write_to(tab, :ferns)
  tab
}

pub fn ferns(tab: BrowserTab) -> List<(Int, Int)> { tally(saved_wall(tab), :holders(:ferns)) }
