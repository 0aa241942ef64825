// The edits that change whole pictures. Each is one Undo step.
import ./history
import ./hunting
import ./rules/ledger { Group, Ledger }
import ./rules/pictures

pub fn shred_all() { history.make_whole_step(wall => wall = Ledger()) }

pub fn discard(owner: Group) {
  claim before pictures.discard(_, group) { group == owner and old hunting.current is none }

  if not hunting.is_on {
    history.make_whole_step(wall => pictures.discard(edit wall, owner))
  }
}

// Nothing has changed unless it's `done`.
pub type Outcome = done | would_lose_detail | hunt_is_on

// The loss is judged inside the step, which first takes in any other tab's save.
pub fn reassign_if_lossless(from: Group, to: Group) -> Outcome {
  claim before pictures.reassign(_, giver, taker) {
    giver == from and taker == to and old hunting.current is none
  }

  if hunting.is_on { return :hunt_is_on }
  var outcome = Outcome.done
  history.make_whole_step(wall => {
    if pictures.would_lose_detail(wall, from, to) {
      outcome = :would_lose_detail
    } else {
      pictures.reassign(edit wall, from, to)
    }
  })

  outcome
}

pub fn reassign_despite_loss(from: Group, to: Group) {
  claim before pictures.reassign(_, giver, taker) {
    giver == from and taker == to and old hunting.current is none
  }

  if not hunting.is_on {
    history.make_whole_step(wall => pictures.reassign(edit wall, from, to))
  }
}
