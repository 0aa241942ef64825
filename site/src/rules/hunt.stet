// A hunt for the pictures that are hidden in a wall.
import json { Json }
import random
import ./brush { Cell }
import ./busywork
import ./ledger { Group, Ledger }
import ./loads { Load }
import ./mailing { Mailing }
import ./packing
import ./seating { Pod, Seat, pod_of }
import ./spin
import ./stamps { Stamp }
import ./stencil { Stencil }
import ./wall { Wall }

pub spec fn has_own_picture(sent: Ledger, load: Load) -> Bool {
  any pod: Pod { sent.addressed_to(:holders(load), pod) > 0 }
}

// The memos that a friend should see in this pod, if this load keeps a picture.
pub spec fn as_drawn(sent: Ledger, load: Load, pod: Pod) -> u16 {
  if load == :ferns and not any keeper: Load { has_own_picture(sent, keeper) } {
    sent.addressed_to(:all_staff, pod)
  } else {
    sent.addressed_to(:holders(load), pod)
  }
}

spec fn has_no_repeats(loads: [Load]) -> Bool {
  every later in 0..loads.size {
    every earlier in 0..later { loads[earlier] != loads[later] }
  }
}

// The loads that have been sent a picture of their own.
pub fn keepers(sent: Ledger) -> List<Load> {
  claim every load: Load { result.has(load) == has_own_picture(sent, load) }
  claim has_no_repeats(result)

  Load.all.filter(load => sent.layer(:holders(load)).any(count => count > 0))
}

// The part of a drawing that a friend will hunt for. What went to all staff is no secret, and is
// left out. If there's nothing else, though, the ferns look after it.
pub fn secrets(sent: Ledger) -> Ledger {
  claim every load: Load {
    every pod: Pod {
      result.addressed_to(:holders(load), pod) == as_drawn(sent, load, pod)
    }
  }

  claim every pod: Pod { result.addressed_to(:all_staff, pod) == 0 }

  var kept = Ledger()
  loads = keepers(sent)
  for index, load in loads {
    invariant every group: Group {
      every pod: Pod {
        is_copied = group is :holders(held) and loads[..index].has(held)
        kept.addressed_to(group, pod) == if is_copied { sent.addressed_to(group, pod) } else { 0 }
      }
    }

    kept.set_layer(:holders(load), sent.layer(:holders(load)))
  }

  if loads.is_empty() { kept.set_layer(:holders(:ferns), sent.layer(:all_staff)) }
  kept
}

// Three large stamps in Routine, each kept by another load.
pub fn practice(seed: Int) -> Ledger {
  var dice = random.new(seed), sent = Ledger()
  pictures = dice.sample(Stamp.all, 3)
  for index, load in dice.sample(Load.all, 3) {
    middle = Cell { column: 36 + dice.below(62), row: 31 + dice.below(22) }
    imprint = Stencil { rows: pictures[index].rows(), scale: 4 }.imprint(middle)
    Mailing(:holders(load), :color(:routine), :marks(imprint)).enter_in(edit sent)
  }

  sent
}

pub type Verdict = found | found_before | missed | only_busywork | unfiltered

// An audit is a look through one load's filter.
pub type Hunt {
  pub readonly pictures: Ledger,
  pub readonly hidden: List<Load>,
  pub readonly found: List<Load> = [],
  pub readonly audited: Set<Load> = Set(),
}
  // Only a picture that's there can be found, and only once.
  claim every load in @found { @hidden.has(load) }
  claim has_no_repeats(@found)
  // The list has each load that has a picture, once, and no other.
  claim every load: Load {
    @hidden.has(load) == any pod: Pod { @pictures.memos(load, pod) > 0 }
  }
  claim has_no_repeats(@hidden) and not @hidden.is_empty()
  // Hunting doesn't change what's hidden, or take back what's been found.
  claim every method {
    @pictures == old @pictures and @hidden == old @hidden and (old @found).is_prefix_of(@found)
  }

// Returns none if there's nothing to find.
pub fn Hunt.new(sent: Ledger) -> Hunt? {
  claim (result is none) == every group: Group {
    every pod: Pod { sent.addressed_to(group, pod) == 0 }
  }

  claim if result is some(search) {
    search.found.is_empty() and every load: Load {
      every pod: Pod {
        search.pictures.memos(load, pod) == as_drawn(sent, load, pod)
      }
    }
  }

  pictures = secrets(sent)
  hidden = keepers(pictures)
  if hidden.is_empty() { none } else { Hunt { pictures, hidden } }
}

// What a link to a hunt for this drawing holds.
pub fn to_link(sent: Ledger) -> Text { packing.pack(secrets(sent)) }

// Returns none if the link is damaged, or has nothing to find.
pub fn from_link(packed: Str) -> Hunt? { Hunt(try packing.unpack(packed)) }

pub proof fn a_friend_gets_every_picture(sent: Ledger, load: Load, pod: Pod) {
  claim match from_link(to_link(sent)) {
    some(search) => search.pictures.memos(load, pod) == as_drawn(sent, load, pod)
    none => sent.memos(load, pod) == 0
  }
}

// What a tab keeps of a hunt. `found` is in the order of finding.
pub data Score { found: List<Load>, audited: List<Load> }
Score is Json { is_saved = true }

pub fn Hunt.score(self) -> Score {
  Score { found: @found, audited: Load.all.filter(load => @audited.has(load)) }
}

// A score that this hunt couldn't have had is ignored.
pub fn Hunt.with_score(self, score: Score) -> Hunt {
  claim result.pictures == @pictures and result.hidden == @hidden
  claim if has_no_repeats(score.found) and every load in score.found { @hidden.has(load) } {
    result.found == score.found
      and every load: Load { result.audited.has(load) == score.audited.has(load) }
  } else {
    identical(result, self)
  }

  var found = List<Load>()
  for load in score.found {
    if found.has(load) or not @hidden.has(load) { return self }
    found.push(load)
  }

  Hunt { ..self, found, audited: Set.of(score.audited) }
}

// Opened again, a hunt has just the finds and audits that it had.
pub proof fn a_score_comes_back(played: Hunt, reopened: Hunt) {
  require reopened.pictures == played.pictures
  claim reopened.with_score(played.score()).found == played.found
  claim every load: Load {
    reopened.with_score(played.score()).audited.has(load) == played.audited.has(load)
  }
}

// The wall that the hunter sees.
pub fn Hunt.staff(self) -> Wall {
  // Anyone whose file shows no memos is in on it, as the hunter is told.
  claim every seat: Seat {
    result.at(seat).memos > 0 or @hidden.has(result.at(seat).load)
  }

  // Those who are in on it have had their picture's memos, and no others.
  claim every seat: Seat {
    person = result.at(seat)
    if @hidden.has(person.load) { person.memos == @pictures.memos(person.load, pod_of(seat)) }
  }

  Wall(busywork.bury(@pictures, @hidden))
}

// It takes about three loads' busywork to cover the pictures.
pub fn Hunt.is_well_buried(self) -> Bool { Load.all.size - @hidden.size >= 3 }

// Staff who are fewer degrees out of step than this hardly differ from their background.
const faint_degrees = 14.0

// Whether the memos add up to nearly whole turns, in most of this load's picture.
pub fn Hunt.is_faint(self, load: Load) -> Bool {
  drawn = @pictures.layer(:holders(load)).filter(memos => memos > 0)
  faint = drawn.count(memos => {
    lead = spin.degrees_gained(load, memos) % 360.0
    min(lead, 360.0 - lead) < faint_degrees
  })

  2 * faint > drawn.size
}

pub fn Hunt.is_over(self) -> Bool {
  claim result == every load: Load { @found.has(load) == @hidden.has(load) }

  @hidden.all(load => @found.has(load))
}

pub fn Hunt.audit(edit self, load: Load) {
  if not @is_over() { @audited.add(load) }
}

pub fn Hunt.wasted_audits(self) -> Int {
  Load.all.count(load => @audited.has(load) and not @hidden.has(load))
}

// A click counts if it's within three pods of the picture, since a line may be very thin.
pub fn Hunt.report(edit self, filter: Group, cell: Cell) -> Verdict {
  claim @found.size == old @found.size + (if result == :found { 1 } else { 0 })

  // A click on any part of a picture, through its filter, finds it.
  claim if filter is :holders(load)
      and seating.pod_at(cell.column, cell.row) is some(pod)
      and @pictures.memos(load, pod) > 0 {
    @found.has(load)
  }

  // A hunter is never told that a load with a picture has none.
  claim (result == :only_busywork) == (filter is :holders(load) and not @hidden.has(load))

  // No other filter will do, and nor will a click that's far from it.
  claim if result == :found {
    filter is :holders(load) and @found == old @found + [load] and any pod: Pod {
      brush.is_within(pod, cell, 4) and @pictures.memos(load, pod) > 0
    }
  }

  :holders(load) = filter else return :unfiltered
  if not @hidden.has(load) { return :only_busywork }
  if @found.has(load) { return :found_before }
  if brush.sweep(cell, cell, 4).all(pod => @pictures.memos(load, pod) == 0) { return :missed }
  @found.push(load)
  :found
}

pub table appraisal(wasted_audits: Int) -> Str {
  0     => "Exceeds expectations. Management would like to know how you knew."
  1..=2 => "Meets expectations. Shows a healthy distrust of colleagues."
  3..=4 => "Thorough. Several departments have complained."
  else  => "Leaves no chair unturned. Recommended for middle management."
}
