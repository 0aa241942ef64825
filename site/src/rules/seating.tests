expect headcount == 100_000
expect seat_at(399, 249) == 99_999 and seat_at(400, 0) is none and seat_at(0, -1) is none
expect pod_of(802) == 0 and pod_of(803) == 1 and pod_of(1200) == 133

// The leftover seats join the last pods.
expect pod_of(399) == 132 and pod_of(99_999) == pod_count - 1

test "every pod has a holder of every load" {
  held = hand_out_loads()
  for pod in 0..pod_count {
    seats = List.filled_by(9, place => seat_in(pod, place))
    expect seats.all(seat => pod_of(seat) == pod)
    expect Load.all.all(load => seats.any(seat => held[seat] == load))
  }
}

test "no load favors a place in its pod, so the confetti has no pattern" {
  held = hand_out_loads()
  for load in Load.all {
    for place in 0..9 {
      holders = List.filled_by(pod_count, pod => held[seat_in(pod, place)]).count(it => it == load)

      // A ninth of the pods is 1,227.
      expect 1100 < holders < 1350
    }
  }
}

// A saved wall holds only memos, so a change to the seating would rearrange its confetti.
test "the seating is as it has always been" {
  held = hand_out_loads()
  expect List.filled_by(headcount, seat => Int(held[seat]) * (seat % 1009)).sum() == 201_099_207
}
