// A hunt for the pictures that are hidden in a wall.
import random
import ./brush { Cell }
import ./ledger { Group, Ledger }
import ./loads { Load }
import ./seating { pod_count }
import ./stamps { Stamp }
import ./stencil { Stencil }

// The loads that have been sent a picture of their own.
pub fn keepers(sent: Ledger) -> List<Load> {
  Load.all.filter(load => sent.layer(:holders(load)).any(count => count > 0))
}

// The part of a drawing that a friend will hunt for. What went to all staff is no secret, and is
// left out. If there's nothing else, though, the ferns look after it.
pub fn secrets(sent: Ledger) -> Ledger {
  var kept = Ledger()
  loads = keepers(sent)
  for pod in 0..pod_count {
    for load in loads {
      kept.send(:holders(load), pod, copies: sent.addressed_to(:holders(load), pod))
    }

    if loads.is_empty() {
      kept.send(:holders(:ferns), pod, copies: sent.addressed_to(:all_staff, pod))
    }
  }

  kept
}

// Three large stamps, each kept by another load.
pub fn practice(seed: Int) -> Ledger {
  var dice = random.new(seed), sent = Ledger()
  pictures = dice.sample(Stamp.all, 3)
  for index, load in dice.sample(Load.all, 3) {
    middle = Cell { column: 36 + dice.below(62), row: 31 + dice.below(22) }
    for pod in (Stencil { rows: pictures[index].rows(), scale: 4 }).pods(middle) {
      sent.send(:holders(load), pod)
    }
  }

  sent
}

pub type Verdict = found | found_before | missed | only_busywork | unfiltered

// An audit is a look through one load's filter.
pub type Hunt {
  pub readonly pictures: Ledger,
  pub readonly hidden: List<Load>,
  pub readonly found: List<Load> = [],
  pub readonly audited: Set<Load> = Set(),
}
  // Only a picture that's there can be found, and only once.
  claim every load in @found { @hidden.has(load) }
  claim every later in 0..@found.size {
    every earlier in 0..later { @found[earlier] != @found[later] }
  }

// Returns none if there's nothing to find.
pub fn Hunt.new(sent: Ledger) -> Hunt? {
  pictures = secrets(sent)
  hidden = keepers(pictures)
  if hidden.is_empty() { none } else { Hunt { pictures, hidden } }
}

pub fn Hunt.is_over(self) -> Bool { @hidden.all(load => @found.has(load)) }

pub fn Hunt.audit(edit self, load: Load) {
  if not @is_over() { @audited.add(load) }
}

pub fn Hunt.wasted_audits(self) -> Int {
  Load.all.count(load => @audited.has(load) and not @hidden.has(load))
}

// A click counts if it's within three pods of the picture, since a line may be very thin.
pub fn Hunt.report(edit self, filter: Group, cell: Cell) -> Verdict {
  claim @found.size == old @found.size + (if result == :found { 1 } else { 0 })

  :holders(load) = filter else return :unfiltered
  if not @hidden.has(load) { return :only_busywork }
  if @found.has(load) { return :found_before }
  if brush.sweep(cell, cell, 4).all(pod => @pictures.memos(load, pod) == 0) { return :missed }
  @found.push(load)
  :found
}

pub table appraisal(wasted_audits: Int) -> Str {
  0     => "Exceeds expectations. Management would like to know how you knew."
  1..=2 => "Meets expectations. Shows a healthy distrust of colleagues."
  3..=4 => "Thorough. Several departments have complained."
  else  => "Leaves no chair unturned. Recommended for middle management."
}
