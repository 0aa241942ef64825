// The hunt that the page's address holds, if any.
import browser
import router
import widgets/toasts
import ./drawing
import ./office
import ./rules/brush { Cell }
import ./rules/hunt { Hunt, Verdict }
import ./rules/ledger { Group, Ledger }
import ./rules/seating { pod_of }
import ./scores
import ./viewer

pub var current: Hunt? = none
pub live is_on = @current is not none

// How the last click through this filter went.
pub var verdict: Verdict? = none

// The file that's open belongs to this hunt's wall, or to one's own drawing if there's no hunt.
tested claim is_file_from(@current)

fn is_file_from(open_hunt: Hunt?) -> Bool {
  (person, pod) = (office.staff.at(viewer.subject), pod_of(viewer.subject))
  search = open_hunt else return person.memos == drawing.sent.memos(person.load, pod)
  if not search.hidden.has(person.load) { return person.memos > 0 }
  person.memos == search.pictures.memos(person.load, pod)
}

pub fn fragment_for(sent: Ledger) -> Href { "#hunt={hunt.to_link(sent)}" }

pub fn start_practice() {
  router.push(fragment_for(hunt.practice(Random.below(1_000_000))))
}

pub fn leave() { router.push("#") }

// Back can revive a page just as it was left, though the tab has hunted on in a later visit.
var revivals = 0

task count_revivals {
  loop {
    shown = await window.next_pageshow()
    if shown.persisted and @is_on { @revivals += 1 }
  }
}

task follow_address {
  restart on router.fragment(), @revivals

  @current = read_address()
  @verdict = none
  office.visit(@current)
  viewer.start_over()
}

fn read_address() -> Hunt? {
  fragment = router.fragment()
  packed = try fragment.strip_prefix("hunt=")
  if hunt.from_link(packed) is some(found) { return scores.resume(found) }
  toasts.show(
    "That hunt was damaged in the internal mail. Ask for the whole link again.",
    kind: :warning,
  )
  none
}

// Sets the filter, which counts as an audit if there's a hunt on.
pub fn show_only(group: Group) {
  viewer.show_only(group)
  @verdict = none
  if group is :holders(load) and edit @current is some(search) {
    search.audit(load)
    scores.keep(search.score())
  }
}

// Says where the hunter thinks that a picture is. It does nothing if there's no hunt on.
pub fn guess(cell: Cell) {
  if edit @current is some(search) {
    @verdict = search.report(viewer.filter, cell)
    if @verdict == :found { scores.keep(search.score()) }
  }
}
