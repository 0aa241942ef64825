// Which pods a fill reaches.
import ./seating { Pod, pod_columns, pod_count }

spec fn share_a_side(a: Pod, b: Pod) -> Bool {
  (a % pod_columns - b % pod_columns).abs() + (a / pod_columns - b / pod_columns).abs() == 1
}

// A pod, and all that are joined to it by pods with the same count.
pub fn region(counts: [u16], start: Pod) -> List<Pod> {
  require counts.size == pod_count

  // It has the start, and nothing that isn't joined to that.
  claim result.first() == start
  claim every pod in result { counts[pod] == counts[start] }
  claim every later in 1..result.size {
    any earlier in 0..later { share_a_side(result[earlier], result[later]) }
  }

  // It stops only at another count or at the edge, and has no pod twice.
  claim every pod in result {
    every next: Pod {
      if share_a_side(pod, next) and counts[next] == counts[start] { result.has(next) }
    }
  }

  claim result.all_distinct(pod => pod)

  var found: List<Pod> = [start], is_found = List.filled(pod_count, false), done = 0
  is_found[start] = true
  while done < found.size {
    invariant every pod: Pod { is_found[pod] == found.has(pod) }
    invariant found.all_distinct(pod => pod)

    // Each pod that's done has had its neighbors looked at, which is why the fill leaves no gap.
    invariant every index in 0..done {
      every next: Pod {
        if share_a_side(found[index], next) and counts[next] == counts[start] { is_found[next] }
      }
    }

    for next in neighbors(found[done]) {
      if is_found[next] or counts[next] != counts[start] { continue }
      is_found[next] = true
      found.push(next)
    }

    done += 1
  }

  found
}

fn neighbors(pod: Pod) -> List<Pod> {
  claim every next: Pod { result.has(next) == share_a_side(pod, next) }

  var pods = List<Pod>()
  if pod % pod_columns > 0 { pods.push(pod - 1) }
  if pod % pod_columns < pod_columns - 1 { pods.push(pod + 1) }
  if pod >= pod_columns { pods.push(pod - pod_columns) }
  if pod < pod_count - pod_columns { pods.push(pod + pod_columns) }
  pods
}
