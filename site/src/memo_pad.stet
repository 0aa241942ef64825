// The memo, which is also the brush's settings.
import icons { Icon }
import ./drawing { Tool }
import ./rules/loads { Load }
import ./rules/ledger { Group }

fn icon_of(tool: Tool) -> icons.Drawing {
  match tool {
    :brush => icons.brush
    :move => icons.hand
  }
}

pub view MemoPad() {
  <section class="paper light" aria-label="Memo">
    <h2>"Memorandum"</h2>
    <label class="line">
      <span>"To"</span>
      <select
        value={drawing.recipients.number()}
        on.change={drawing.address_to(Group.numbered(value))}
      >
        <option value="0">"All staff"</option>
        for load in Load.all {
          <option value="{Group.holders(load).number()}">"Staff with {load.label}"</option>
        }
      </select>
    </label>
    <p class="typed">"Kindly pull your arms in for a moment, then carry on."</p>
    <div class="tools" role="group" aria-label="Tool">
      for tool in Tool.all {
        <button aria-pressed={drawing.tool == tool} on.click={drawing.choose_tool(tool)}>
          <Icon name={icon_of(tool)}/>{tool.label}
        </button>
      }
    </div>
    if drawing.tool != :move {
      <label class="line">
        <span>"Size"</span>
        <input
          type="range"
          min="1"
          max="8"
          value={Int(drawing.size)}
          on.input={drawing.choose_size(value)}
        />
      </label>
    }
    <div class="history">
      <button
        class="ghost small"
        disabled={not drawing.history.can_undo()}
        on.click={drawing.take_back()}
      >
        <Icon name={icons.undo_2}/>"Undo"
      </button>
      <button
        class="ghost small"
        disabled={not drawing.history.can_redo()}
        on.click={drawing.send_again()}
      >
        <Icon name={icons.redo_2}/>"Redo"
      </button>
      <button class="ghost small" disabled={drawing.sent.is_blank()} on.click={drawing.shred_all()}>
        <Icon name={icons.shredder}/>"Shred all"
      </button>
    </div>
  </section>
}
