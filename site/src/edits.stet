// The edits that change whole pictures. Each is one Undo step.
import ./history
import ./rules/ledger { Group, Ledger }
import ./rules/pictures

pub fn shred_all() { history.make_whole_step(wall => wall = Ledger()) }

pub fn discard(owner: Group) {
  claim before pictures.discard(_, group) { group == owner }

  history.make_whole_step(wall => pictures.discard(edit wall, owner))
}

// Returns false, and changes nothing, if it would lose detail and may not. That's judged inside the
// step, which first takes in any other tab's save.
pub fn reassign(from: Group, to: Group, may_lose_detail: Bool) -> Bool {
  claim before pictures.reassign(_, giver, taker) { giver == from and taker == to }

  var is_refused = false
  history.make_whole_step(wall => {
    is_refused = not may_lose_detail and pictures.would_lose_detail(wall, from, to)
    if not is_refused { pictures.reassign(edit wall, from, to) }
  })

  not is_refused
}
