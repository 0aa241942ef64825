// Whole pictures. A group's picture is all of the memos that are addressed to it.
import ./inks { Color, Ink }
import ./ledger { Group, Ledger }
import ./seating { Pod, pod_count }

// The groups that have a picture, in the To field's order.
pub fn owners(sent: Ledger) -> List<Group> {
  claim every group: Group {
    result.has(group) == any pod: Pod { sent.addressed_to(group, pod) > 0 }
  }

  ledger.groups.filter(group => sent.layer(group).any(count => count > 0))
}

pub fn discard(edit sent: Ledger, owner: Group) {
  claim every group: Group {
    every pod: Pod {
      sent.addressed_to(group, pod)
        == if group == owner { 0 } else { old sent.addressed_to(group, pod) }
    }
  }

  sent.set_layer(owner, List.filled(pod_count, u16(0)))
}

// The two groups swap their pictures, though either may be blank.
pub fn reassign(edit sent: Ledger, from: Group, to: Group) {
  // No third group's picture changes.
  claim every group: Group {
    every pod: Pod {
      group == from
        or group == to
        or sent.addressed_to(group, pod) == old sent.addressed_to(group, pod)
    }
  }

  // Both shapes are kept exactly.
  claim every pod: Pod {
    (sent.addressed_to(to, pod) > 0) == (old sent.addressed_to(from, pod) > 0)
      and (sent.addressed_to(from, pod) > 0) == (old sent.addressed_to(to, pod) > 0)
  }

  claim every pod: Pod {
    sent.addressed_to(to, pod) == converted(old sent.addressed_to(from, pod), from, to)
      and sent.addressed_to(from, pod) == converted(old sent.addressed_to(to, pod), to, from)
  }

  // Pods that differed still differ, in both pictures, just when `keeps_detail` says so.
  claim keeps_detail(old sent, from, to) == every a: Pod {
    every b: Pod {
      (old sent.addressed_to(from, a) == old sent.addressed_to(from, b)
          or sent.addressed_to(to, a) != sent.addressed_to(to, b))
        and (old sent.addressed_to(to, a) == old sent.addressed_to(to, b)
          or sent.addressed_to(from, a) != sent.addressed_to(from, b))
    }
  }

  given = sent.layer(from).map(memos => converted(memos, from, to))
  returned = sent.layer(to).map(memos => converted(memos, to, from))
  sent.set_layer(to, given)
  sent.set_layer(from, returned)
}

// Whether a swap would leave no two counts as one, in either picture.
pub spec fn keeps_detail(sent: Ledger, from: Group, to: Group) -> Bool {
  counts_stay_apart(sent, from, to) and counts_stay_apart(sent, to, from)
}

pub fn would_lose_detail(sent: Ledger, from: Group, to: Group) -> Bool {
  claim result == not keeps_detail(sent, from, to)

  merges_counts(sent, from, to) or merges_counts(sent, to, from)
}

// Only inks change, and they stay apart. So it takes an ink that becomes a count which is left
// alone.
fn merges_counts(sent: Ledger, from: Group, to: Group) -> Bool {
  claim result == not counts_stay_apart(sent, from, to)

  counts = sent.layer(from)
  Color.all.any(color => {
    (was, becomes) = (inks.memos_for(from, color), inks.memos_for(to, color))
    inks.color_with(becomes, from) is none and counts.has(was) and counts.has(becomes)
  })
}

spec fn counts_stay_apart(sent: Ledger, from: Group, to: Group) -> Bool {
  every a: Pod {
    every b: Pod {
      sent.addressed_to(from, a) == sent.addressed_to(from, b)
        or converted(sent.addressed_to(from, a), from, to)
          != converted(sent.addressed_to(from, b), from, to)
    }
  }
}

fn converted(memos: u16, from: Group, to: Group) -> u16 {
  // An ink stays the same ink, and any other count stays as it is.
  claim every ink: Ink {
    if ink.count_for(from) == memos { ink.count_for(to) == result }
  }

  claim result == memos or any color: Color { inks.memos_for(from, color) == memos }

  color = inks.color_with(memos, from) else return memos
  inks.memos_for(to, color)
}
