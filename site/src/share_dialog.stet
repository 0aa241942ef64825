// Turns the person's drawing into a hunt for a friend.
import browser
import router
import widgets/dialog
import widgets/toasts
import ./drawing
import ./hunting
import ./rules/hunt { Hunt }
import ./thumbnail { Thumbnail }

pub view ShareDialog(on.close) {
  <dialog.Dialog class="paper light" aria-label="Hide it for a friend" on.close={on.close()}>
    <h2>"Strictly confidential"</h2>
    if Hunt(drawing.sent) is some(search) {
      <Invitation search={search} on.close={on.close()}/>
    } else {
      <p>"The staff have nothing to hide yet. Address a memo to one load, and draw something."</p>
      <footer><button on.click={on.close()}>"Close"</button></footer>
    }
  </dialog.Dialog>
}

view Invitation(search: Hunt, on.close) {
  var page_address = "{window.origin}{window.location.pathname}"
  live fragment = hunting.fragment_for(search.pictures)
  live link = "{@page_address}{@fragment}"

  <p>
    "This link hides {search.hidden.size.with_noun("picture", "pictures")}. "
    if search.is_well_buried() {
      "Every other load is sent busywork, so your friend sees only confetti until they find the right filter."
    } else {
      "Too few loads are left to cover them with busywork, so they may show through."
    }
  </p>
  <div class="thumbnails">
    for load in search.hidden { <Thumbnail pictures={search.pictures} load={load}/> }
  </div>
  for load in search.hidden {
    if search.is_faint(load) {
      <small class="danger">
        "The picture for the {load.label} will be hard to see, since its memos add up to nearly whole turns."
      </small>
    }
  }
  <p class="typed">
    if hunt.keepers(drawing.sent).is_empty() {
      "You've only written to all staff, so the ferns will keep that. To hide several pictures, address each to a different load."
    } else {
      "Memos to all staff are no secret, and are left out."
    }
  </p>
  <label>"Link" <input readonly value={@link}/></label>
  <footer>
    <button class="ghost" on.click={on.close()}>"Close"</button>
    <button
      on.click={
        router.push(@fragment)
        on.close()
      }
    >
      "Try it yourself"
    </button>
    <button class="primary" autofocus on.click={await copy_link(@link)}>"Copy link"</button>
  </footer>
}

fn copy_link(link: Text) {
  if await Clipboard.write(link) {
    toasts.show("Copied. Please circulate.", kind: :success)
  } else {
    toasts.show(
      "This browser wouldn't copy it. Select the link and copy it by hand.",
      kind: :warning,
    )
  }
}
