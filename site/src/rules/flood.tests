import random

fn layer_with(pods: [Int]) -> List<u16> {
  List.filled_by(pod_count, pod => if pods.has(pod) { 1 } else { 0 })
}

expect region(layer_with([]), 11_038).size == 11_039

// Neither a corner nor the end of a row joins two pods.
expect region(layer_with([0, 134]), 0) == [0]
expect region(layer_with([132, 133]), each(132, 133)).size == 1

// Sweeps the whole wall again and again, until no more pods join.
fn grown(counts: [u16], start: Int) -> Set<Int> {
  var inside = Set.of([start]), size = 0
  while size < inside.size {
    size = inside.size
    for pod in 0..pod_count {
      (x, y) = (pod % 133, pod / 133)
      is_beside = [(x - 1, y), (x + 1, y), (x, y - 1), (x, y + 1)].any(
        ((column, row)) => 0 <= column < 133 and inside.has(row * 133 + column)
      )
      if is_beside and counts[pod] == counts[start] { inside.add(pod) }
    }
  }

  inside
}

test "a fill reaches just the pods that a slow search does, on a speckled wall" {
  var dice = random.new(each(0..8))
  counts = List.filled_by(pod_count, _ => u16(max(dice.below(6) - 3, 0)))
  start = Pod(dice.below(pod_count))
  expect region(counts, start).map(pod => Int(pod)).sorted() == grown(counts, start).keys().sorted()
}
