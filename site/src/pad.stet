// The memo pad's settings, which say what a press on the wall will draw.
import ./rules/brush { BrushSize, Cell }
import ./rules/inks { Ink }
import ./rules/ledger { Group }
import ./rules/lettering
import ./rules/mailing { Imprint }
import ./rules/stamps { Stamp }
import ./rules/stencil { Stencil }
import ./stroke

pub table Tool | label: Str {
  brush        | "Brush"
  stamp        | "Stamp"
  words        | "Words"
  fill         | "Fill"
  look         | "Look"
}

pub var tool = Tool.brush
pub var ink = Ink.color(:routine)
pub var size: BrushSize = 3
pub var stamp = Stamp.cat
pub var message = "See me"
pub var recipients = Group.all_staff

// A new tool, ink or group ends a stroke that's under way.
pub fn choose_tool(choice: Tool) {
  stroke.finish()
  @tool = choice
}

pub fn choose_ink(choice: Ink) {
  stroke.finish()
  @ink = choice
}

pub fn choose_size(choice: Int) { @size = BrushSize.of(choice) else @size }

pub fn choose_stamp(choice: Stamp) { @stamp = choice }

pub fn write_message(text: Str) { @message = text }

pub fn address_to(group: Group) {
  stroke.finish()
  @recipients = group
}

// The pods that a click here would reach, or that a fill would start from.
pub fn footprint(cell: Cell) -> Imprint {
  scale = (@size + 1) / 2
  match @tool {
    :brush => Imprint { first_tone: brush.sweep(cell, cell, @size) }
    :stamp => Stencil { rows: @stamp.rows(), scale }.imprint(cell)
    :words => lettering.typeset(@message, scale).imprint(cell)
    :fill => Imprint { first_tone: brush.sweep(cell, cell, 1) }
    :look => Imprint { first_tone: [] }
  }
}
