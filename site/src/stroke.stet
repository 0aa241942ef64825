// The stroke that's being drawn. The brush sends a mailing at each move, and any other tool sends
// just one as the stroke begins.
import ./drawing
import ./history
import ./pad
import ./rules/brush { Cell, Coats, Trail }
import ./rules/greeting { greeting }
import ./rules/ledger { Ledger }
import ./rules/mailing { Imprint, Mailing, Reach }
import ./rules/seating

var trail: Trail? = none

// The mailings that are being held back, in case the finger that drew them is half of a pinch.
// Nobody has seen them, and nothing has saved them.
var draft: List<Mailing>? = none

// A draft goes no further until `send_draft`.
pub fn begin(cell: Cell, is_draft: Bool) {
  claim if is_draft { drawing.revise never called }

  finish()
  if is_draft { @draft = [] }
  if pad.tool == :brush {
    // Pile on adds just one memo. Any other ink goes on again, since another tab may change a pod
    // before the brush comes back to it.
    coats: Coats = if pad.ink == :pile_on { :one_in_all } else { :one_each_pass }
    @trail = Trail(cell, pad.size, coats)
    extend(cell)
  } else if pad.tool == :fill {
    if seating.pod_at(cell.column, cell.row) is some(pod) { write(:fill(pod)) }
  } else {
    write(:marks(pad.footprint(cell)))
  }
}

pub fn extend(cell: Cell) {
  claim if old @draft is not none { drawing.revise never called }

  var current = @trail.take() else return
  write(:marks(Imprint { first_tone: current.extend(cell) }))
  @trail = current
}

// This ends the stroke's Undo step, and leaves any draft for the pinch rule to send or drop.
pub fn finish() {
  @trail = none
  history.end_step()
}

fn write(reach: Reach) {
  claim before Mailing.new(to, with_ink, _) { to == old pad.recipients and with_ink == old pad.ink }

  // It's delivered at once, or else it joins the draft, whose earlier mailings stay as they were.
  claim before deliver(mailings) {
    every mailing in mailings {
      mailing.to == old pad.recipients and mailing.ink == old pad.ink
    }
  }

  claim if old @draft is some(earlier) {
    @draft is some(held) and earlier.is_prefix_of(held) and every index in earlier.size..held.size {
      held[index].to == old pad.recipients and held[index].ink == old pad.ink
    }
  }

  if reach is :marks(imprint) and imprint.pods().is_empty() { return }
  mailing = Mailing(pad.recipients, pad.ink, reach)
  if edit @draft is some(held) { held.push(mailing) } else { deliver([mailing]) }
}

pub fn send_draft() {
  claim before deliver(mailings) { old @draft is some(held) and mailings == held }

  if @draft.take() is some(held) { deliver(held) }
}

// Returns whether there was one.
pub fn drop_draft() -> Bool { @draft.take() is not none }

fn deliver(mailings: [Mailing]) {
  claim before Mailing.enter_in(mailing, _) { mailings.has(mailing) }
  claim never uses Ledger.send except [Mailing.enter_in, greeting]
  claim never uses Ledger.set except [Mailing.enter_in]
  claim never uses Ledger.set_layer

  history.add_to_step(wall => {
    for mailing in mailings { mailing.enter_in(edit wall) }
  })
}
