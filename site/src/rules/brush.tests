const middle = Cell { column: 10, row: 2 }

expect cell_at(Point { x: 5.9, y: -0.1 }) == Cell { column: 1, row: -1 }
expect sweep(middle, middle, 1) == [276]
expect sweep(middle, middle, 2) == [142, 143, 144, 275, 276, 277, 408, 409, 410]

// A brush that hangs over the edge doesn't come back on the other side.
expect sweep(Cell { column: -1, row: 1 }, Cell { column: -9, row: 1 }, 2) == [0, 133, 266]

test "a quick stroke has no gaps" (column: u8, row: u8) {
  end = Cell { column: column % 133, row: row % 83 }
  pods = sweep(Cell { column: 0, row: 0 }, end, 1)
  expect Set.of(pods.map(pod => pod % 133)).size == end.column + 1
  expect Set.of(pods.map(pod => pod / 133)).size == end.row + 1
}

test "a trail of one coat that goes back over itself reaches nobody twice" {
  var trail = Trail(middle, 1, :one_in_all)
  expect trail.extend(Cell { column: 12, row: 2 }) == [276, 277, 278]
  expect trail.extend(Cell { column: 9, row: 2 }) == [275]
}

test "a trail of a coat each pass reaches a pod again, but only once the brush has left it" {
  var trail = Trail(middle, 1, :one_each_pass)
  expect trail.extend(Cell { column: 12, row: 2 }) == [276, 277, 278]
  expect trail.extend(Cell { column: 12, row: 2 }).is_empty()
  expect trail.extend(Cell { column: 9, row: 2 }) == [275, 276, 277]
}

test "a dab anywhere on anyone's tile reaches their pod, and no other" {
  for seat in 0..seating.headcount {
    for inset in [0.0, 0.999] {
      cell = cell_at(Point { x: F64(seat % 400) + inset, y: F64(seat / 400) + inset })
      expect sweep(cell, cell, 1) == [seating.pod_of(seat)]
    }
  }
}
