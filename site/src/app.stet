import icons { Icon }
import router
import site
import widgets/dialog
import widgets/shortcuts
import widgets/toasts
import widgets/tooltips
import ./commands
import ./dialogs
import ./drawing
import ./edits
import ./filter_bar { FilterBar }
import ./grip
import ./guidance { Guidance }
import ./hand
import ./handbook { Handbook }
import ./history
import ./hunt_sheet { HuntSheet }
import ./hunting
import ./keyboard
import ./memo_pad { MemoPad }
import ./office
import ./paint/dissolve { Dissolve }
import ./paint/sheet
import ./personnel_file { PersonnelFile }
import ./pinch
import ./rules/hunt { Hunt }
import ./rules/mailing { Mailing }
import ./rules/pictures
import ./rules/stopwatch { Stopwatch }
import ./rules/wall { Wall }
import ./scores
import ./share_dialog { ShareDialog }
import ./stage { Stage }
import ./stroke
import ./viewer

const config = site.Config { base: "./" }

// Everyone keeps their place in the turn, however they're looked at. These claims cover every
// handler and task, and list all that may reach the staff or their clock. Nothing that zooms,
// moves, filters, points or resizes is on a list.

// The clock is started once, and only frames advance it. Only Pause stops it.
claim never uses Stopwatch.new except [office.clock]
claim never uses Stopwatch.advance except [office.keep_time]
claim never uses office.set_paused except [stage.PauseButton, commands.toggle_pause]

// Nobody hurries unless they're asked to, by the button or its key.
claim never uses Stopwatch.hurry except [office.toggle_hurry]
claim never uses office.toggle_hurry except [stage.HurryButton, commands.run]

// A wall is staffed only as the page loads, or as its address changes.
claim never uses Wall.new except [office.home, office.restaff, office.visit]
claim never uses office.restaff except [drawing.open_saved]
claim never uses office.visit except [hunting.follow_address]
claim never uses router.push except [Menu, HuntSheet, share_dialog.Invitation]
claim never uses router.replace
claim never uses router.step
claim never uses router.return_to

// After that, it's changed only by a stroke, by Undo or Redo, or by the memo pad's shredder and
// pictures, here or in another tab.
claim never uses Wall.follow except [office.follow]

claim never uses office.follow except [
  drawing.open_saved, drawing.adopt_saved, grip.begin_stroke, grip.extend_stroke,
  pinch.stop_waiting_and_send_draft, commands.take_back, commands.send_again, MemoPad,
]

// A press takes hold of the wall only as it lands.
claim never uses grip.give_to except [hand.land]

// Each of these claims that it begins a stroke only for a press that's meant to draw.
claim never uses grip.begin_stroke except [hand.land, hand.draw_if_undecided, keyboard.press]

// Only these two go on with a stroke, and each claims that it's the stroke's own pointer or keys.
claim never uses grip.extend_stroke except [hand.steer, keyboard.steer]
claim never uses stroke.extend except [stroke.begin, grip.extend_stroke]

// A finger's draft is sent only as a press ends, or once it's too late for a pinch.
claim never uses stroke.send_draft except [pinch.stop_waiting_and_send_draft]

claim never uses pinch.stop_waiting_and_send_draft except [
  hand.lift,
  hand.cancel,
  pinch.hear_lift,
  pinch.send_draft_if_too_late,
  pinch.wait_for_second_finger,
]

// A mailing goes to the group in To, in the chosen ink, even if it's held back. `write` gives it
// both, nothing can change them, and only such a mailing is ever delivered.
claim never uses Mailing.new except [stroke.write, hunt.practice]
claim never uses stroke.deliver except [stroke.write, stroke.send_draft]

// Nothing else revises the drawing but these.
claim never uses drawing.revise except [
  stroke.deliver,
  history.undo_step,
  history.redo_step,
  edits.shred_all,
  edits.discard,
  edits.reassign_if_lossless,
  edits.reassign_despite_loss,
]

// A picture is discarded or reassigned only through these, which claim that there's no hunt.
claim never uses pictures.discard except [edits.discard]
claim never uses pictures.reassign except [edits.reassign_if_lossless, edits.reassign_despite_loss]

// Only a shortcut gives an order, so no other control can undo, redo, pause or hurry by way of one.
claim never uses commands.run except [hear_shortcut]

// The wall is shredded, or a picture discarded, only after a yes.
claim before edits.shred_all() { dialog.confirm returned true }
claim before edits.discard(_) { dialog.confirm returned true }

// Nor does a picture lose detail without one.
claim before pictures.reassign(sent, from, to) {
  pictures.keeps_detail(sent, from, to) or dialog.confirm returned true
}

// A hunt takes on a score only as it opens, and only one that this tab kept.
claim never uses Hunt.with_score except [scores.resume]
claim never uses scores.resume except [hunting.read_address]

// Only these two canvases grow with the window. sheet.stet limits those that it makes for others.
claim never uses sheet.fit_screen except [stage.wipe, Dissolve.watch]

var listener = shortcuts.Listener()

fn hear_shortcut(event: KeyEvent) {
  order = @listener.press(event, commands.heard) else return

  // A key that's held would begin the glide again before it had got anywhere.
  if event.repeat and viewer.is_gliding { return }

  // It would also start and end a hurry by turns, or start one for a later memo.
  if event.repeat and order == :hurry { return }
  commands.run(order)
}

view Page() {
  <div
    class="office dark"
    on.keydown={hear_shortcut(event)}
    on.mount={dialogs.listen()}
    on.pointerdown={pinch.hear_landing(event)}
    on.pointerup={
      pinch.hear_lift(event)
      dialogs.hear_lift(event)
    }
    on.pointercancel={pinch.hear_lift(event)}
  >
    <header>
      <h1>"All Staff Tuck In"</h1>
      <p>"100,000 employees, revolving as one"</p>
      <Menu/>
    </header>
    <main><Guidance/><Stage/><FilterBar/></main>
    <aside>
      if hunting.current is some(search) { <HuntSheet search={search}/> } else { <MemoPad/> }
      <PersonnelFile/>
    </aside>
    <dialog.ConfirmDialog/>
    <toasts.ToastList/>
    <tooltips.Tooltips/>
  </div>
}

view Menu() {
  var is_reading_handbook = false
  var is_sharing = false

  <div class="menu">
    <button class="ghost" on.click={@is_reading_handbook = true}>
      <Icon name={icons.book_open}/>"Handbook"
    </button>
    <button class="ghost" on.click={hunting.start_practice()}>
      <Icon name={icons.search}/>"Practice hunt"
    </button>
    if hunting.is_on {
      <button class="ghost" on.click={hunting.leave()}>
        <Icon name={icons.brush}/>"Back to my wall"
      </button>
    } else {
      <button class="primary" on.click={@is_sharing = true}>
        <Icon name={icons.send}/>"Hide it for a friend"
      </button>
    }
  </div>
  if @is_reading_handbook { <Handbook on.close={@is_reading_handbook = false}/> }
  if @is_sharing { <ShareDialog on.close={@is_sharing = false}/> }
}
