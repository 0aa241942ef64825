// The line above the wall, which says what's showing and what to try next.
import ./drawing
import ./rules/loads { Load }
import ./viewer

pub view Guidance() {
  <p class="guidance" role="status">
    match viewer.filter {
      :all_staff => <WithEveryone/>
      :holders(load) => <WithOnly load={load}/>
    }
  </p>
}

view WithEveryone() {
  load = if drawing.recipients is :holders(held) { held } else { Load.ferns }

  if drawing.sent.is_blank() {
    "All staff are in step. Draw on the wall to send them a memo."
  } else {
    "Draw on the wall, and it comes out as confetti. "
    <button class="link" on.click={viewer.show_only(:holders(load))}>
      "Filter to {load.label}"
    </button>
    " to see it crisp."
  }
}

view WithOnly(load: Load) {
  if drawing.recipients == :holders(load) {
    "Whatever you draw now, only the staff with {load.label} will know."
  } else {
    match drawing.recipients {
      :all_staff => "You're seeing one employee in nine. "
      :holders(other) => <b>"Your memo is going to the {other.label}, who are filtered out. "</b>
    }
    <button class="link" on.click={drawing.address_to(:holders(load))}>
      "Write to the {load.label}"
    </button>
    " to give them a picture of their own."
  }
}
