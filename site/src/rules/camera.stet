// What part of the wall is on the screen. The wall is measured in seats, and the frame in CSS
// pixels.
import extra/gestures { Motion }
import extra/zoomable/zoom { Extent, Zoom, drawn_at, point_at }
import ./seating

pub const largest_seat = 240.0

const wall_width = F64(seating.columns)
const wall_height = F64(seating.rows)

pub data Point { x: F64, y: F64 }

pub data Camera { width: F64 = wall_width, height: F64 = wall_height, lens: Zoom = Zoom() }

fn Camera.smallest_seat(self) -> F64 { min(@width / wall_width, @height / wall_height) }
fn Camera.across(self) -> Extent { Extent(@width, wall_width * @smallest_seat()) }
fn Camera.down(self) -> Extent { Extent(@height, wall_height * @smallest_seat()) }

// How many pixels wide a seat is.
pub fn Camera.seat_size(self) -> F64 { @smallest_seat() * @lens.scale }

pub fn Camera.to_screen(self, point: Point) -> Point {
  Point {
    x: drawn_at(point.x / wall_width, @lens.x, @lens.scale, @across()),
    y: drawn_at(point.y / wall_height, @lens.y, @lens.scale, @down()),
  }
}

pub fn Camera.to_wall(self, pixel: Point) -> Point {
  Point {
    x: point_at(pixel.x, @lens.x, @lens.scale, @across()) * wall_width,
    y: point_at(pixel.y, @lens.y, @lens.scale, @down()) * wall_height,
  }
}

pub fn Camera.follow(edit self, motion: Motion) {
  @lens.follow(motion, @across(), @down(), largest_seat / @smallest_seat())
}
