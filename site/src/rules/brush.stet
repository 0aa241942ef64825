// Which pods a brush reaches.
import ./camera { Point }
import ./seating { Pod }

// A pod's column and row. A drag may leave the wall, so this may be outside it.
pub data Cell { column: Int, row: Int }

// `span` is how many seats wide a cell is.
pub fn cell_at(point: Point, span: Int = seating.pod_side) -> Cell {
  Cell {
    column: index_at(point.x, span, seating.columns),
    row: index_at(point.y, span, seating.rows),
  }
}

// A seat that's left over at the end of a line belongs to the last cell.
fn index_at(position: F64, span: Int, seats: Int) -> Int {
  index = (position / F64(span)).floor().to_int_clamped()
  if position < F64(seats) { min(index, seats / span - 1) } else { index }
}

pub type BrushSize = Int where 1 <= it <= 8

// The pods whose middles a round brush passes over, on a straight line.
pub fn sweep(from: Cell, to: Cell, size: BrushSize) -> List<Pod> {
  // A dab reaches the pod that it's on, and none that's further off than its size.
  claim if from == to { covers(result, from) }
  claim if from == to {
    every pod in result { is_within(pod, from, size) }
  }

  var pods = List<Pod>()
  for row in min(from.row, to.row) - size..=max(from.row, to.row) + size {
    for column in min(from.column, to.column) - size..=max(from.column, to.column) + size {
      invariant if from == to and (row, column) > (from.row, from.column) { covers(pods, from) }

      pod = seating.pod_at(column, row) else continue
      if distance(Cell { column, row }, from, to) <= F64(size) - 0.5 { pods.push(pod) }
    }
  }

  pods
}

spec fn covers(pods: [Pod], cell: Cell) -> Bool {
  seating.pod_at(cell.column, cell.row) is not some(pod) or pods.has(pod)
}

pub spec fn is_within(pod: Pod, cell: Cell, steps: Int) -> Bool {
  (pod % seating.pod_columns - cell.column).abs() <= steps
    and (pod / seating.pod_columns - cell.row).abs() <= steps
}

// From a cell to the nearest point of a line.
fn distance(cell: Cell, from: Cell, to: Cell) -> F64 {
  claim if cell == from and from == to { result < 0.5 }

  (x, y) = (F64(cell.column - from.column), F64(cell.row - from.row))
  (dx, dy) = (F64(to.column - from.column), F64(to.row - from.row))
  along = if from == to { 0.0 } else { ((x * dx + y * dy) / (dx * dx + dy * dy)).clamp(0.0, 1.0) }
  ((x - along * dx).powi(2) + (y - along * dy).powi(2)).sqrt()
}

// Whether a brush that leaves a pod and comes back gives it another coat.
pub type Coats = one_in_all | one_each_pass

// A brush on its way. Its next move leaves out the pods that are `coated`.
pub type Trail { tip: Cell, size: BrushSize, coats: Coats, coated: Set<Pod> }

pub fn Trail.new(start: Cell, size: BrushSize, coats: Coats) -> Trail {
  Trail { tip: start, size, coats, coated: Set() }
}

// Moves the brush, and returns the pods that get a coat.
pub fn Trail.extend(edit self, to: Cell) -> List<Pod> {
  fresh = sweep(@tip, to, @size).filter(pod => not @coated.has(pod))
  match @coats {
    :one_in_all => for pod in fresh { @coated.add(pod) }
    :one_each_pass => @coated = Set.of(sweep(to, to, @size))
  }

  @tip = to
  fresh
}
