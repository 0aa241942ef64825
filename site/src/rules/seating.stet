// The floor plan. Staff sit in pods of three by three, and each pod has one holder of every load,
// in an order of its own. So each load has a whole grid to carry a picture, with a pod for a pixel.
import ./loads { Load }
import ./scatter { scatter }

pub const columns = 400
pub const rows = 250
pub const headcount = columns * rows

// One column and one row of seats are left over, and they join the pods beside them.
pub const pod_side = 3
pub const pod_columns: Int = columns / pod_side
pub const pod_rows: Int = rows / pod_side
pub const pod_count = pod_columns * pod_rows

// Both are numbered in reading order.
pub type Seat = Int where 0 <= it < headcount
pub type Pod = Int where 0 <= it < pod_count

pub fn seat_at(column: Int, row: Int) -> Seat? {
  if 0 <= column < columns and 0 <= row < rows { row * columns + column } else { none }
}

pub fn pod_at(column: Int, row: Int) -> Pod? {
  if 0 <= column < pod_columns and 0 <= row < pod_rows { row * pod_columns + column } else { none }
}

pub fn pod_of(seat: Seat) -> Pod {
  column = min(seat % columns / pod_side, pod_columns - 1)
  row = min(seat / columns / pod_side, pod_rows - 1)
  row * pod_columns + column
}

// The nine seats of a pod's square are its places 0 to 8.
pub fn seat_in(pod: Pod, place: Int) -> Seat {
  column = pod % pod_columns * pod_side + place % pod_side
  row = pod / pod_columns * pod_side + place / pod_side
  row * columns + column
}

// What the person in each seat holds.
pub fn hand_out_loads() -> List<Load> {
  claim result.size == headcount

  var held = List.filled_by(headcount, seat => Load.all[scatter(seat, 0, Load.all.size)])
  for pod in 0..pod_count {
    for place, load in Load.all {
      held[seat_in(pod, place)] = load
      held.swap(seat_in(pod, place), seat_in(pod, scatter(pod, place, place + 1)))
    }
  }

  held
}
