// The line above the wall, which says what's showing and what to try next.
import ./drawing
import ./hunting
import ./pad
import ./rules/hunt { Hunt, Verdict }
import ./rules/loads { Load }
import ./viewer

pub view Guidance() {
  <p class="guidance" role="status">
    if hunting.current is some(search) {
      <WhileHunting search={search}/>
    } else if viewer.filter is :holders(load) {
      <WithOnly load={load}/>
    } else {
      <WithEveryone/>
    }
  </p>
}

view WithEveryone() {
  load = pad.recipients.shown_by()

  if drawing.sent.is_blank() {
    "All staff are in step. Draw on the wall to send them a memo."
  } else {
    "Draw on the wall, and it comes out as confetti. "
    <button class="link" on.click={viewer.show_only(:holders(load))}>
      "Filter to {load.label}"
    </button>
    " to see it crisp."
  }
}

view WithOnly(load: Load) {
  if pad.recipients == :holders(load) {
    "Whatever you draw now, only the staff with {load.label} will know."
  } else {
    match pad.recipients {
      :all_staff => "You're seeing one employee in nine. "
      :holders(other) => <b>"Your memo is going to the {other.label}, who are filtered out. "</b>
    }
    <button class="link" on.click={pad.address_to(:holders(load))}>
      "Write to the {load.label}"
    </button>
    " to give them a picture of their own."
  }
}

table advice(verdict: Verdict) -> Str {
  :found         => "Found one. It has been added to the file."
  :found_before  => "That one is already on file."
  :missed        => "These staff are hiding something, but not there. Click on the picture itself."
  :only_busywork => "These staff are only doing busywork. Try another load."
  :unfiltered    => "That's only confetti. Filter by a load first."
}

view WhileHunting(search: Hunt) {
  if search.is_over() {
    <b>"You've found everything. The staff deny all knowledge."</b>
  } else if hunting.verdict is some(verdict) {
    <b>{advice(verdict)}</b>
  } else if viewer.filter is :holders(load) {
    "Auditing the {load.label}. If you see a picture, click on it."
  } else {
    "There's more to this wall than confetti. Filter by what the staff are holding."
  }
}
