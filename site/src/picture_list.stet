// The dialog that lists the pictures on one's own wall.
import icons { Icon }
import widgets/dialog
import widgets/menus
import ./drawing
import ./edits
import ./pad
import ./questions
import ./rules/ledger { Group }
import ./rules/pictures
import ./thumbnail { Print }
import ./viewer

pub view PictureList(on.close) {
  live owners = pictures.owners(drawing.sent)

  fn take_up(owner: Group) {
    pad.address_to(owner)
    viewer.show_only(owner)
    on.close()
    Window.focus("wall")
  }

  action give(from: Group, to: Group) {
    skip if running

    if edits.reassign_if_lossless(from, to) == :would_lose_detail {
      is_sure = await questions.ask(
        "Reassign the picture for {from.label().lower_ascii()}?",
        "Some detail will be lost, since two colors in a picture will become one. Undo can't bring it back after a reload.",
        "Reassign",
      )
      if not is_sure { return }
      edits.reassign_despite_loss(from, to)
    }

    // The focus follows the picture to its new row.
    Window.focus("reassign-{to.number()}")
  }

  action ask_to_discard(owner: Group) {
    skip if running

    is_sure = await questions.ask(
      "Discard the picture for {owner.label().lower_ascii()}?",
      "Only this picture will go. Undo can't bring it back after a reload.",
      "Discard",
    )
    if is_sure { edits.discard(owner) }
  }

  <dialog.Dialog class="paper light" aria-label="Pictures" on.close={on.close()}>
    <h2 tabindex="-1" autofocus>"Pictures on file"</h2>
    // This takes the focus if the row that had it goes.
    <div class="pictures" tabindex="-1">
      if @owners.is_empty() {
        <p>
          "Nothing is on file yet. Choose a group under To and draw on the wall, and its picture will be listed here."
        </p>
      }
      for owner in @owners key owner.number() {
        name = owner.label().lower_ascii()
        <article>
          <Print pictures={drawing.sent} group={owner} label="The picture for {name}"/>
          <h3>{owner.label()}</h3>
          <div class="actions">
            <button
              class="small"
              aria-label="Edit the picture for {name}"
              on.click={take_up(owner)}
            >
              <Icon name={icons.pencil}/>"Edit"
            </button>
            <button
              class="small"
              aria-label="Discard the picture for {name}"
              on.click={ask_to_discard(owner)}
            >
              <Icon name={icons.trash_2}/>"Discard"
            </button>
            <ReassignMenu owner={owner} owners={@owners} on.choose={give(owner, value)}/>
          </div>
        </article>
      }
    </div>
    <footer><button on.click={on.close()}>"Close"</button></footer>
  </dialog.Dialog>
}

view ReassignMenu(owner: Group, owners: [Group], on.choose: Group) {
  <menus.Menu
    id="reassign-{owner.number()}"
    class="small"
    aria-label="Reassign the picture for {owner.label().lower_ascii()}"
    popup_label="Give it to"
  >
    view label() { <Icon name={icons.arrow_right_left}/>"Reassign" }
    for group in ledger.groups key group.number() {
      if group == owner { continue }
      <menus.MenuItem on.click={on.choose(group)}>
        if owners.has(group) { "{group.label()} (swap)" } else { {group.label()} }
      </menus.MenuItem>
    }
  </menus.Menu>
}
