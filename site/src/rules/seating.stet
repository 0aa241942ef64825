// The floor plan. Staff sit in pods of three by three, and each pod has one holder of every load,
// in an order of its own. So each load has a whole grid to carry a picture, with a pod for a pixel.
import ./loads { Load }
import ./scatter { scatter }

pub const columns = 400
pub const rows = 250
pub const headcount = columns * rows

// One column and one row of seats are left over, and they join the pods beside them.
pub const pod_side = 3
pub const pod_columns: Int = columns / pod_side
pub const pod_rows: Int = rows / pod_side
pub const pod_count = pod_columns * pod_rows

// Both are numbered in reading order.
pub type Seat = Int where 0 <= it < headcount
pub type Pod = Int where 0 <= it < pod_count

pub spec fn column_of(seat: Seat) -> Int { seat % columns }
pub spec fn row_of(seat: Seat) -> Int { seat / columns }

pub fn seat_at(column: Int, row: Int) -> Seat? {
  if 0 <= column < columns and 0 <= row < rows { row * columns + column } else { none }
}

pub fn pod_at(column: Int, row: Int) -> Pod? {
  claim (result is not none) == (0 <= column < 133 and 0 <= row < 83)
  claim if result is some(pod) { pod % pod_columns == column and pod / pod_columns == row }

  if 0 <= column < pod_columns and 0 <= row < pod_rows { row * pod_columns + column } else { none }
}

pub fn pod_of(seat: Seat) -> Pod {
  claim result % pod_columns == min(column_of(seat), 398) / 3
  claim result / pod_columns == min(row_of(seat), 248) / 3

  column = min(seat % columns / pod_side, pod_columns - 1)
  row = min(seat / columns / pod_side, pod_rows - 1)
  row * pod_columns + column
}

// The nine seats of a pod's square are its places 0 to 8.
pub fn seat_in(pod: Pod, place: Int) -> Seat {
  require 0 <= place < 9
  claim pod_of(result) == pod
  claim column_of(result) == pod % pod_columns * pod_side + place % pod_side
  claim row_of(result) == pod / pod_columns * pod_side + place / pod_side

  column = pod % pod_columns * pod_side + place % pod_side
  row = pod / pod_columns * pod_side + place / pod_side
  row * columns + column
}

// What the person in each seat holds.
pub fn hand_out_loads() -> List<Load> {
  claim result.size == headcount
  claim every pod: Pod {
    every load: Load { has_holder(result, pod, load) }
  }

  var held = List.filled_by(headcount, seat => Load.all[scatter(seat, 0, Load.all.size)])
  for pod in 0..pod_count {
    invariant every earlier in 0..pod { is_dealt(held, earlier, 9) }

    for place, load in order_in(pod) {
      invariant is_dealt(held, pod, place)

      held[seat_in(pod, place)] = load
    }
  }

  // Without this step, the proof takes a long search.
  prove every pod: Pod {
    every load: Load { has_holder(held, pod, load) }
  } by {
    a_dealt_pod_has_every_load(held, pod, load)
  }

  held
}

fn order_in(pod: Pod) -> List<Load> {
  claim is_permutation(result, Load.all)

  var order: List<Load> = Load.all
  for place in 0..order.size { order.swap(place, scatter(pod, place, place + 1)) }
  order
}

// The first `places` seats of this pod have been given their loads.
spec fn is_dealt(held: [Load], pod: Pod, places: Int) -> Bool {
  require held.size == headcount and places <= 9

  every place in 0..places { held[seat_in(pod, place)] == order_in(pod)[place] }
}

pub spec fn has_holder(held: [Load], pod: Pod, load: Load) -> Bool {
  require held.size == headcount

  any place in 0..9 { held[seat_in(pod, place)] == load }
}

proof fn a_dealt_pod_has_every_load(held: [Load], pod: Pod, load: Load) {
  require held.size == headcount and is_dealt(held, pod, 9)
  claim has_holder(held, pod, load)

  // The holder sits at the load's place in the pod's order.
  prove order_in(pod).find(load) is some(place) and held[seat_in(pod, place)] == load
}
