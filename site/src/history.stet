// Undo and Redo. A step is what one Undo takes back: a whole stroke, or one edit to whole pictures.
import extra/undo
import ./drawing
import ./rules/ledger { Ledger }
import ./stroke

var steps = undo.History<Ledger>.new(max_steps: 100)
pub live can_undo = @steps.can_undo()
pub live can_redo = @steps.can_redo()

// What Undo will bring back, from a stroke's first change until its step ends.
var before_step: Ledger? = none

// A stroke makes its step a little at a time, and then ends it.
pub fn add_to_step(make_change: fn(edit Ledger)) {
  drawing.revise(wall => {
    make_change(edit wall)
    if @before_step is none and wall != drawing.sent { @before_step = drawing.sent }
  })
}

pub fn end_step() {
  if @before_step.take() is some(before) { @steps.record(before) }
}

pub fn make_whole_step(make_change: fn(edit Ledger)) {
  stroke.finish()
  drawing.revise(wall => @steps.change(edit wall, it => make_change(edit it)))
}

pub fn undo_step() {
  stroke.finish()
  drawing.revise(wall => @steps.undo(edit wall))
}

pub fn redo_step() {
  stroke.finish()
  drawing.revise(wall => @steps.redo(edit wall))
}

pub fn forget() {
  @before_step = none
  @steps.clear()
}
