// The person's own drawing, and the memo that they're writing.
import json
import storage
import extra/undo
import ./office
import ./pad
import ./rules/brush { Cell, Coats, Trail }
import ./rules/greeting { greeting }
import ./rules/ledger { Group, Ledger }
import ./rules/mailing { Imprint, Mailing, Reach }
import ./rules/pictures
import ./rules/seating

pub var history = undo.History<Ledger>.new(max_steps: 100)
var trail: Trail? = none

// The start of a stroke, or a whole stamp or fill, that's being held back. Nobody has seen it, and
// nothing has saved it.
var draft: List<Mailing>? = none

// What Undo will bring back, from when a memo first changes something until it's finished.
var before_memo: Ledger? = none

// Earlier versions kept the wall in :local. It stands in until something is saved here.
var earlier_wall = json.try_decode<Ledger>(Storage.get(:local, "wall") else "")

// Only :unsent outlasts a crash of the browser.
live saved = storage.slot(
  "wall",
  @earlier_wall else greeting(),
  area: :unsent,
  on.outside_change: adopt_saved(),
)

// The drawing is whatever was last saved, so a reload has nothing to lose.
pub live sent = @saved.value

// What was stored when this tab last saved, failed to save, or took in another's save.
var known_text = ""

fn stored_text() -> Text { Storage.get(:unsent, "wall") else "" }

task open_saved {
  // A first visit sees the staff answer the greeting.
  is_first_visit = @saved.found is none and @earlier_wall is none
  if is_first_visit { office.follow(@sent) } else { office.restaff(@sent) }
}

// Another tab has saved. The history goes, since Undo would erase that tab's work.
fn adopt_saved() {
  @known_text = stored_text()
  @before_memo = none
  @history.clear()
  office.follow(@sent)
}

// A tab that has been frozen may not have heard of another's save. The slot's own `read_again` runs
// a handler, which the claims in hand.stet and commands.stet can't be proved across.
fn catch_up() {
  text = stored_text()
  if text == @known_text { return }
  if json.try_decode<Ledger>(text) is some(newest) and newest != @sent {
    @saved.set(newest)
    adopt_saved()
  }
}

// Changes the drawing, saves it and tells the staff.
fn revise(make_change: fn(edit Ledger)) {
  catch_up()
  var revised = copy @sent
  make_change(edit revised)
  if revised == @sent { return }
  @saved.set(revised)
  @known_text = stored_text()
  office.follow(@sent)
}

// A draft goes no further until `send_draft`.
pub fn begin_memo(cell: Cell, is_draft: Bool) {
  claim if is_draft { revise never called }

  finish_memo()
  if is_draft { @draft = [] }
  if pad.tool == :brush {
    // Pile on adds just one memo. Any other ink goes on again, since another tab may change a pod
    // before the brush comes back to it.
    coats: Coats = if pad.ink == :pile_on { :one_in_all } else { :one_each_pass }
    @trail = Trail(cell, pad.size, coats)
    continue_memo(cell)
  } else if pad.tool == :fill {
    if seating.pod_at(cell.column, cell.row) is some(pod) { write(:fill(pod)) }
  } else {
    write(:marks(pad.footprint(cell)))
  }
}

pub fn continue_memo(cell: Cell) {
  claim if old @draft is not none { revise never called }

  var current = @trail.take() else return
  write(:marks(Imprint { first_tone: current.extend(cell) }))
  @trail = current
}

fn write(reach: Reach) {
  claim before Mailing.new(to, with_ink, _) { to == old pad.recipients and with_ink == old pad.ink }

  // It's delivered at once, or else it joins the draft, whose earlier memos stay as they were.
  claim before deliver(mailings) {
    every mailing in mailings { mailing.to == old pad.recipients and mailing.ink == old pad.ink }
  }

  claim if old @draft is some(earlier) {
    @draft is some(held) and earlier.is_prefix_of(held) and every index in earlier.size..held.size {
      held[index].to == old pad.recipients and held[index].ink == old pad.ink
    }
  }

  if reach is :marks(imprint) and imprint.pods().is_empty() { return }
  mailing = Mailing(pad.recipients, pad.ink, reach)
  if edit @draft is some(held) { held.push(mailing) } else { deliver([mailing]) }
}

pub fn send_draft() {
  claim before deliver(mailings) { old @draft is some(held) and mailings == held }

  if @draft.take() is some(held) { deliver(held) }
}

// Returns whether there was one.
pub fn drop_draft() -> Bool { @draft.take() is not none }

fn deliver(mailings: [Mailing]) {
  claim before Mailing.enter_in(mailing, _) { mailings.has(mailing) }
  claim never uses Ledger.send except [Mailing.enter_in, greeting]
  claim never uses Ledger.set except [Mailing.enter_in]
  claim never uses Ledger.set_layer

  revise(wall => {
    for mailing in mailings { mailing.enter_in(edit wall) }
    if @before_memo is none and wall != @sent { @before_memo = @sent }
  })
}

pub fn finish_memo() {
  @trail = none
  if @before_memo.take() is some(before) { @history.record(before) }
}

pub fn take_back() {
  finish_memo()
  revise(wall => @history.undo(edit wall))
}

pub fn send_again() {
  finish_memo()
  revise(wall => @history.redo(edit wall))
}

fn revise_in_one_step(make_change: fn(edit Ledger)) {
  finish_memo()
  revise(wall => @history.change(edit wall, it => make_change(edit it)))
}

pub fn shred_all() { revise_in_one_step(wall => wall = Ledger()) }

pub fn discard(owner: Group) {
  claim before pictures.discard(_, group) { group == owner }

  revise_in_one_step(wall => pictures.discard(edit wall, owner))
}

// Returns false, and changes nothing, if it would lose detail and may not. That's judged inside the
// step, which first takes in any other tab's save.
pub fn reassign(from: Group, to: Group, may_lose_detail: Bool) -> Bool {
  claim before pictures.reassign(_, giver, taker) { giver == from and taker == to }

  var is_refused = false
  revise_in_one_step(wall => {
    is_refused = not may_lose_detail and pictures.would_lose_detail(wall, from, to)
    if not is_refused { pictures.reassign(edit wall, from, to) }
  })

  not is_refused
}
