// Where a grid's tiles fall on the canvas, in the canvas's own pixels.
import /site/src/rules/camera { Camera, Point }
import /site/src/rules/grid { Grid }

// One direction of the screen. The tiles from `first` up to `end` are at least partly in view.
pub data Axis { origin: F64, tile: F64, first: Int, end: Int }

fn Axis.new(origin: F64, tile: F64, frame: F64, count: Int) -> Axis {
  Axis {
    origin,
    tile,
    first: (-origin / tile).floor().to_int_clamped(0, count),
    end: ((frame - origin) / tile).ceil().to_int_clamped(0, count),
  }
}

pub fn Axis.edge(self, index: Int) -> F64 { @origin + F64(index) * @tile }
pub fn Axis.start(self) -> F64 { @edge(@first) }
pub fn Axis.count(self) -> Int { @end - @first }
pub fn Axis.length(self) -> F64 { F64(@count()) * @tile }

pub data Layout { grid: Grid, pixel_ratio: F64, tile: F64, across: Axis, down: Axis }

pub fn Layout.new(shown: Grid, view_of: Camera, pixel_ratio: F64) -> Layout {
  corner = view_of.to_screen(Point { x: 0.0, y: 0.0 })
  tile = view_of.seat_size() * F64(shown.span) * pixel_ratio
  Layout {
    grid: shown,
    pixel_ratio,
    tile,
    across: Axis(corner.x * pixel_ratio, tile, view_of.width * pixel_ratio, shown.columns),
    down: Axis(corner.y * pixel_ratio, tile, view_of.height * pixel_ratio, shown.rows),
  }
}

// Goes from 0 to 1 as `value` goes from `from` to `to`.
pub fn ramp(value: F64, from: F64, to: F64) -> F64 {
  ((value - from) / (to - from)).clamp(0.0, 1.0)
}
