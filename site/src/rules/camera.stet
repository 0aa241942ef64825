// What part of the wall is on the screen. The wall is measured in seats, and the frame in CSS
// pixels.
import extra/gestures { Motion }
import extra/zoomable/zoom { Extent, Zoom, drawn_at, point_at }
import ./seating

pub const largest_seat = 240.0

const wall_width = F64(seating.columns)
const wall_height = F64(seating.rows)

pub data Point { x: F64, y: F64 }

pub data Camera { width: F64 = wall_width, height: F64 = wall_height, lens: Zoom = Zoom() }

pub fn Camera.smallest_seat(self) -> F64 { min(@width / wall_width, @height / wall_height) }
fn Camera.across(self) -> Extent { Extent(@width, wall_width * @smallest_seat()) }
fn Camera.down(self) -> Extent { Extent(@height, wall_height * @smallest_seat()) }

// How many pixels wide a seat is.
pub fn Camera.seat_size(self) -> F64 { @smallest_seat() * @lens.scale }

pub fn Camera.to_screen(self, point: Point) -> Point {
  Point {
    x: drawn_at(point.x / wall_width, @lens.x, @lens.scale, @across()),
    y: drawn_at(point.y / wall_height, @lens.y, @lens.scale, @down()),
  }
}

pub fn Camera.to_wall(self, pixel: Point) -> Point {
  Point {
    x: point_at(pixel.x, @lens.x, @lens.scale, @across()) * wall_width,
    y: point_at(pixel.y, @lens.y, @lens.scale, @down()) * wall_height,
  }
}

pub fn Camera.shows(self, point: Point) -> Bool {
  pixel = @to_screen(point)
  0.0 <= pixel.x <= @width and 0.0 <= pixel.y <= @height
}

// Whether both draw the wall in the same place. A zoom that goes nowhere still leaves rounding
// errors.
pub fn Camera.is_like(self, other: Camera) -> Bool {
  (first, last) = (Point { x: 0.0, y: 0.0 }, Point { x: wall_width, y: wall_height })
  @to_screen(first).is_at(other.to_screen(first)) and @to_screen(last).is_at(other.to_screen(last))
}

pub fn Camera.follow(edit self, motion: Motion) {
  @lens.follow(motion, @across(), @down(), largest_seat / @smallest_seat())
}

pub fn Camera.middle(self) -> Point { Point { x: @width / 2.0, y: @height / 2.0 } }

// Shows a point of the wall at this pixel and at this size, as nearly as the wall's edges allow.
pub fn Camera.place(edit self, point: Point, pixel: Point, seat_size: F64) {
  was = @to_screen(point)
  @follow(Motion {
    x: pixel.x,
    y: pixel.y,
    dx: pixel.x - was.x,
    dy: pixel.y - was.y,
    scale: seat_size / @seat_size(),
  })
}

// Moves just far enough to bring a point well inside the frame.
pub fn Camera.bring_into_view(edit self, point: Point) {
  was = @to_screen(point)
  pixel = Point {
    x: was.x.clamp(@width * 0.15, @width * 0.85),
    y: was.y.clamp(@height * 0.15, @height * 0.85),
  }

  @place(point, pixel, @seat_size())
}

// Whether two points of the screen are the same, to a hundredth of a pixel.
pub fn Point.is_at(self, other: Point) -> Bool {
  (@x - other.x).abs() < 0.01 and (@y - other.y).abs() < 0.01
}

pub fn Point.toward(self, other: Point, share: F64) -> Point {
  Point { x: @x + (other.x - @x) * share, y: @y + (other.y - @y) * share }
}
