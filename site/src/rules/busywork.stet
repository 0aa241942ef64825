// Hides pictures, by sending pointless memos to the loads that have none.
//
// Plain noise isn't enough, since from far away the eye averages it out and sees a ghost of each
// picture. So each pod's busywork leans against its pictures, to even out the pods' mean colors.
import ./ledger { Ledger }
import ./loads { Load }
import ./scatter { scatter }
import ./seating { Pod, pod_count }
import ./spin

// It takes this many memos to bring staplers nearly all the way round.
const most_memos = 12

// With more choices the wall is more even, but the busywork begins to show the pictures' negatives.
const choices = 3

// A sum of the directions that some people face, each as an arrow of length 1.
data Lean { x: F64 = 0.0, y: F64 = 0.0 }

fn Lean.plus(self, load: Load, memos: Int) -> Lean {
  angle = spin.degrees_gained(load, memos).to_radians()
  Lean { x: @x + angle.cos(), y: @y + angle.sin() }
}

fn Lean.gap_to(self, other: Lean) -> F64 { (@x - other.x).powi(2) + (@y - other.y).powi(2) }

// How many memos one decoy gets. It's never none.
type Chores = u16 where 1 <= it <= most_memos

pub fn bury(pictures: Ledger, keepers: [Load]) -> Ledger {
  // Whatever the plan is, it can't smudge a picture.
  claim every load in keepers {
    every pod: Pod { result.memos(load, pod) == pictures.memos(load, pod) }
  }

  // Nor can it leave a decoy idle.
  claim every load: Load {
    every pod: Pod { keepers.has(load) or result.memos(load, pod) > 0 }
  }

  chores = plan(pictures, keepers)
  var buried = pictures
  for load in Load.all {
    if not keepers.has(load) {
      buried.set_layer(:holders(load), chores[Int(load)].map(memos => u16(memos)))
    }
  }

  buried
}

// A count for each load and then each pod. The keepers' counts aren't used.
fn plan(pictures: Ledger, keepers: [Load]) -> List<List<Chores>> {
  leans = List.filled_by(pod_count, pod => lean_of(pictures, keepers, pod))
  mean = Lean {
    x: leans.sum(lean => lean.x) / F64(pod_count),
    y: leans.sum(lean => lean.y) / F64(pod_count),
  }

  decoys = Load.all.filter(load => not keepers.has(load))
  var chores = List.filled(Load.all.size, List.filled(pod_count, Chores(1)))
  for pod in 0..pod_count {
    var lean = leans[pod]

    // The first to choose leans the hardest, so the decoys take turns at it.
    for turn in 0..decoys.size {
      load = decoys[(scatter(pod, 20, decoys.size) + turn) % decoys.size]
      memos = best_count(lean, mean, load, pod)
      lean = lean.plus(load, memos)
      chores[Int(load)][pod] = Chores(memos)
    }
  }

  chores
}

fn lean_of(pictures: Ledger, keepers: [Load], pod: Pod) -> Lean {
  var lean = Lean {}
  for load in keepers { lean = lean.plus(load, pictures.memos(load, pod)) }
  lean
}

fn best_count(lean: Lean, mean: Lean, load: Load, pod: Pod) -> Int {
  counts = List.filled_by(
    choices,
    choice => 1 + scatter(pod, 30 + Int(load) * choices + choice, most_memos),
  )
  counts.min_by(count => lean.plus(load, count).gap_to(mean)) else panic("there's always a choice")
}
