// The memo pad, where the tool, the ink and the group are chosen.
import icons { Icon }
import ./drawing
import ./edits
import ./history
import ./office
import ./pad { Tool }
import ./paint/glaze
import ./picture_list { PictureList }
import ./questions
import ./rules/employee { Employee }
import ./rules/inks { Color }
import ./rules/ledger { Group }
import ./rules/lettering
import ./rules/loads { Load }
import ./rules/spin
import ./rules/stamps { Stamp }

fn icon_of(tool: Tool) -> icons.Drawing {
  match tool {
    :brush => icons.brush
    :stamp => icons.stamp
    :words => icons.case_upper
    :fill => icons.paint_bucket
    :look => icons.hand
  }
}

pub view MemoPad() {
  var is_listing = false

  action ask_to_shred() {
    skip if running

    is_sure = await questions.ask(
      "Shred everything?",
      "Every picture on the wall will go. Undo can't bring them back after a reload.",
      "Shred",
    )
    if is_sure { edits.shred_all() }
  }

  <section class="paper light" aria-label="Memo">
    <h2>"Memorandum"</h2>
    <label class="line">
      <span>"To"</span>
      <select value={pad.recipients.number()} on.change={pad.address_to(Group.numbered(value))}>
        for group in ledger.groups key group.number() {
          <option value="{group.number()}">{group.label()}</option>
        }
      </select>
    </label>
    <p class="typed">"Kindly pull your arms in for a moment, then carry on."</p>
    <div class="tools" role="group" aria-label="Tool">
      for tool in Tool.all {
        <button aria-pressed={pad.tool == tool} on.click={pad.choose_tool(tool)}>
          <Icon name={icon_of(tool)}/>{tool.label}
        </button>
      }
    </div>
    if pad.tool != :look { <InkChoices/> }
    if pad.tool == :stamp { <StampChoices/> }
    if pad.tool == :words { <MessageField/> }
    if pad.tool is not :fill | :look {
      <label class="line">
        <span>"Size"</span>
        <input
          type="range"
          min="1"
          max="8"
          value={Int(pad.size)}
          on.input={pad.choose_size(value)}
        />
      </label>
    }
    <div class="history">
      <button class="ghost small" disabled={not history.can_undo} on.click={history.undo_step()}>
        <Icon name={icons.undo_2}/>"Undo"
      </button>
      <button class="ghost small" disabled={not history.can_redo} on.click={history.redo_step()}>
        <Icon name={icons.redo_2}/>"Redo"
      </button>
      <button class="ghost small" disabled={drawing.sent.is_blank()} on.click={ask_to_shred()}>
        <Icon name={icons.shredder}/>"Shred all"
      </button>
    </div>
    <button class="small" on.click={@is_listing = true}>
      <Icon name={icons.images}/>"Pictures"
    </button>
  </section>
  if @is_listing { <PictureList on.close={@is_listing = false}/> }
}

view InkChoices() {
  <div class="tools inks" role="group" aria-label="Ink">
    for ink in inks.all key ink.label() {
      <button aria-pressed={pad.ink == ink} on.click={pad.choose_ink(ink)}>
        match ink {
          :color(color) => <Swatch color={color}/>
          :eraser => <Icon name={icons.eraser}/>
          :pile_on => <Icon name={icons.layers}/>
        }
        {ink.label()}
      </button>
    }
  </div>
}

// How far ahead of the background each load ends up in each color. The build works these out, since
// once `facing` has met such large gains, the browser runs it more slowly for the whole wall.
const leads = Load.all.map(load => Color.all.map(color => {
  Employee(load, memos: inks.memos_for(:holders(load), color)).facing(0)
}))

// The swatches are repainted only fifteen times a second, which is every 1.6 degrees.
live swatch_tick = office.now / 4 * 4

// A dot of the ink on the background. Both change color as the staff turn.
view Swatch(color: Color) {
  load = pad.recipients.shown_by()
  lead = leads[Int(load)][Int(color)]
  facing = Employee(load).facing(@swatch_tick)
  (background, dot) = (glaze.tile(facing, 0), glaze.tile((facing + lead) % spin.full_turn, 0))

  <svg class="swatch" viewBox="0 0 16 10" aria-hidden="true">
    <rect width="16" height="10" fill="rgb({background.red} {background.green} {background.blue})"/>
    <circle cx="8" cy="5" r="3.8" fill="rgb({dot.red} {dot.green} {dot.blue})"/>
  </svg>
}

view StampChoices() {
  <div class="tools" role="group" aria-label="Picture">
    for stamp in Stamp.all {
      <button
        aria-label={stamp.label}
        aria-pressed={pad.stamp == stamp}
        on.click={pad.choose_stamp(stamp)}
      >
        <svg viewBox="0 0 {stamp.rows()[0].size} {stamp.rows().size}" aria-hidden="true">
          <path d={outline_of(stamp)}/>
        </svg>
      </button>
    }
  </div>
}

fn outline_of(stamp: Stamp) -> Text {
  var path = ""
  for y, marks in stamp.rows() {
    for x, mark in marks.bytes {
      if mark != '.' { path.add("M{x} {y}h1v1h-1z") }
    }
  }

  path
}

view MessageField() {
  <label class="line">
    <span>"Re"</span>
    <input
      maxlength={lettering.longest_message}
      placeholder="Type, then click the wall"
      value={pad.message}
      on.input={pad.write_message(value)}
    />
  </label>
  if not lettering.can_print(pad.message) {
    <small class="danger">"Staff can only form A to Z, digits and plain punctuation."</small>
  }
}
