// The record of who has been sent how many memos. This is the drawing, as it's saved and undone.
import ./loads { Load, load_count }
import ./seating { Pod, pod_count }

// Who a memo is for, or who a filter shows.
pub type Group = all_staff | holders(Load)

pub fn Group.includes(self, load: Load) -> Bool {
  match self {
    :all_staff => true
    :holders(held) => held == load
  }
}

// All staff are group 0, and the loads follow from the lightest.
pub fn Group.number(self) -> Int {
  match self {
    :all_staff => 0
    :holders(load) => Int(load) + 1
  }
}

pub fn Group.numbered(number: Int) -> Group {
  if Load.all.get(number - 1) is some(load) { :holders(load) } else { :all_staff }
}

pub type Ledger { counts: List<u16> }
  claim @counts.size == load_count * pod_count

pub fn Ledger.new() -> Ledger {
  Ledger { counts: List.filled(load_count * pod_count, u16(0)) }
}

fn entry(load: Load, pod: Pod) -> Int { Int(load) * pod_count + pod }

pub fn Ledger.memos(self, load: Load, pod: Pod) -> u16 { @counts[entry(load, pod)] }

pub fn Ledger.is_blank(self) -> Bool { @counts.all(count => count == 0) }

// An inbox is full at 65,535 memos, and any more are lost.
pub fn Ledger.add(edit self, load: Load, pod: Pod, memos: u16) {
  claim @memos(load, pod) == min(Int(old @memos(load, pod)) + memos, 65_535)

  // One picture never leaks into another.
  claim every other: Load {
    every elsewhere: Pod {
      (other, elsewhere) == (load, pod) or @memos(other, elsewhere) == old @memos(other, elsewhere)
    }
  }

  @counts[entry(load, pod)] = @memos(load, pod).saturating_add(memos)
}

pub fn Ledger.send(edit self, to: Group, pod: Pod) {
  claim every load: Load {
    every reader: Pod {
      @memos(load, reader)
        == if reader == pod and (to == :all_staff or to == :holders(load)) {
          min(Int(old @memos(load, reader)) + 1, 65_535)
        } else {
          Int(old @memos(load, reader))
        }
    }
  }

  for load in Load.all {
    if to.includes(load) { @add(load, pod, 1) }
  }
}
