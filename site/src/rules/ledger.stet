// The record of who has been sent how many memos. This is the drawing, as it's saved and undone.
import ./loads { Load, load_count }
import ./packing
import ./seating { Pod, pod_count }

// Who a memo is for, or who a filter shows.
pub type Group = all_staff | holders(Load)

// The load that shows a group's picture. The ferns stand in for all staff.
pub fn Group.shown_by(self) -> Load {
  if self is :holders(load) { load } else { :ferns }
}

// All staff are group 0, and the loads follow from the lightest.
pub fn Group.number(self) -> Int {
  match self {
    :all_staff => 0
    :holders(load) => Int(load) + 1
  }
}

pub fn Group.numbered(number: Int) -> Group {
  if Load.all.get(number - 1) is some(load) { :holders(load) } else { :all_staff }
}

// These are in the order of their numbers.
pub const groups = List.filled_by(load_count + 1, number => Group.numbered(number))

pub fn Group.label(self) -> Text {
  if self is :holders(load) { "Staff with {load.label}" } else { "All staff" }
}

// There's a layer of counts for each group, in the order of their numbers.
pub const entry_count = (load_count + 1) * pod_count

pub type Ledger { pub readonly counts: List<u16> }
  claim @counts.size == entry_count

// It's saved as the same text that a link holds.
pub Ledger is Shown {
  fn text(self) -> Text { packing.pack(self) }
}

pub Ledger is FromText {
  fn read(text: Str) -> Ledger? { packing.unpack(text) }
}

pub fn Ledger.new() -> Ledger {
  claim every group: Group {
    every pod: Pod { result.addressed_to(group, pod) == 0 }
  }

  Ledger { counts: List.filled(entry_count, u16(0)) }
}

pub fn Ledger.from_counts(take counts: List<u16>) -> Ledger? {
  if counts.size == entry_count { Ledger { counts } } else { none }
}

fn entry(group: Group, pod: Pod) -> Int { group.number() * pod_count + pod }

pub fn Ledger.addressed_to(self, group: Group, pod: Pod) -> u16 { @counts[entry(group, pod)] }

// How many memos the holder of this load has had. An inbox is full at 65,535, and any more are
// lost.
pub fn Ledger.memos(self, load: Load, pod: Pod) -> u16 {
  claim result == min(@addressed_to(:all_staff, pod) + @addressed_to(:holders(load), pod), 65_535)

  @addressed_to(:all_staff, pod).saturating_add(@addressed_to(:holders(load), pod))
}

pub fn Ledger.layer(self, group: Group) -> [u16] {
  claim result.size == pod_count
  claim every pod: Pod { result[pod] == @addressed_to(group, pod) }

  @counts[entry(group, 0)..entry(group, 0) + pod_count]
}

pub fn Ledger.set_layer(edit self, to: Group, counts: [u16]) {
  require counts.size == pod_count
  claim every group: Group {
    every pod: Pod {
      @addressed_to(group, pod)
        == if group == to { counts[pod] } else { old @addressed_to(group, pod) }
    }
  }

  for pod in 0..pod_count { @counts[entry(to, pod)] = counts[pod] }
}

pub fn Ledger.set(edit self, to: Group, pod: Pod, count: u16) {
  claim every group: Group {
    every reader: Pod {
      @addressed_to(group, reader)
        == if group == to and reader == pod { count } else { old @addressed_to(group, reader) }
    }
  }

  @counts[entry(to, pod)] = count
}

pub fn Ledger.is_blank(self) -> Bool { @counts.all(count => count == 0) }

pub fn Ledger.send(edit self, to: Group, pod: Pod, copies: u16 = 1) {
  // A memo reaches everyone that it's for and nobody else, so one picture never leaks into another.
  claim every load: Load {
    every reader: Pod {
      @memos(load, reader)
        == if reader == pod and (to == :all_staff or to == :holders(load)) {
          min(Int(old @memos(load, reader)) + copies, 65_535)
        } else {
          Int(old @memos(load, reader))
        }
    }
  }

  // It's filed under the group that it was addressed to.
  claim every group: Group {
    every reader: Pod {
      added = if group == to and reader == pod { Int(copies) } else { 0 }
      @addressed_to(group, reader) == min(old @addressed_to(group, reader) + added, 65_535)
    }
  }

  @counts[entry(to, pod)] = @addressed_to(to, pod).saturating_add(copies)
}
