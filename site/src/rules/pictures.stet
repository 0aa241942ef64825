// Whole pictures. A group's picture is all of the memos that are addressed to it.
import ./ledger { Group, Ledger }
import ./seating { Pod, pod_count }

// The groups that have a picture, in the To field's order.
pub fn owners(sent: Ledger) -> List<Group> {
  claim every group: Group {
    result.has(group) == any pod: Pod { sent.addressed_to(group, pod) > 0 }
  }

  ledger.groups.filter(group => sent.layer(group).any(count => count > 0))
}

pub fn discard(edit sent: Ledger, owner: Group) {
  claim every group: Group {
    every pod: Pod {
      sent.addressed_to(group, pod)
        == if group == owner { 0 } else { old sent.addressed_to(group, pod) }
    }
  }

  sent.set_layer(owner, List.filled(pod_count, u16(0)))
}
