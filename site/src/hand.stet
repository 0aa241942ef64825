// Turns presses and drags on the wall into memos and moves of the camera.
import extra/gestures
import ./dialogs
import ./drawing
import ./hunting
import ./rules/brush { Cell }
import ./rules/camera { Point }
import ./viewer

type Touch = PointerEvent where it.touch

// Two fingers that land within this time of each other are a pinch.
const pinch_time = 300ms

// A finger is `undecided` until it moves or lifts, since it may be the first half of a pinch. A
// `spent` press is still down, but does nothing.
type Gesture = idle | undecided(Touch) | writing | moving | spent

var gesture = Gesture.idle
var pointers = gestures.Pointers.new()

// A finger that's down, and has only just landed. What it draws meanwhile is only a draft.
var first_finger: Touch? = none

// Whether the latest press was the rest of a double click that closed a dialog.
var is_echo = false

pub live can_write = drawing.tool != :look and not hunting.is_on

fn cell_under(event: PointerEvent) -> Cell {
  brush.cell_at(viewer.eye.to_wall(Point { x: event.x, y: event.y }))
}

pub fn press(event: PointerEvent) {
  claim before begin_writing(_) { event.button == 0 and not event.shift and not event.touch }

  stop_waiting_if_late(event)
  @pointers.press(event)
  viewer.point_at(Point { x: event.x, y: event.y })
  @is_echo = dialogs.is_echo(event)
  if not @can_write or @pointers.count() > 1 or event.button != 0 or event.shift {
    drawing.finish_memo()
    @gesture = :moving
  } else if @is_echo {
    @gesture = :spent
  } else if event.touch {
    @gesture = :undecided(event)
  } else {
    begin_writing(cell_under(event))
  }
}

// These two hear the whole page, after the wall has had its turn, since half of a pinch may miss
// the wall.
pub fn press_anywhere(event: PointerEvent) {
  if not event.touch { return }
  stop_waiting_if_late(event)
  if @first_finger is none {
    @first_finger = event
    wait_for_second_finger()
  } else if drawing.drop_draft() or @gesture is :undecided(_) {
    @gesture = :moving
  }
}

pub fn lift_anywhere(event: PointerEvent) {
  if @first_finger?.id == event.id { stop_waiting() }
}

// This is for a finger that has come to rest, and so sends no more events.
action wait_for_second_finger() {
  restart if running

  await sleep(pinch_time)

  // After a stall, a timer can overtake touches that came in time. One longer wait would be used up
  // by the stall too, but each of these lets them through.
  for _ in 0..8 { await sleep(10ms) }
  stop_waiting()
}

// It goes by when the events happened, since a busy page hears of them late.
fn stop_waiting_if_late(event: PointerEvent) {
  first = @first_finger else return
  if (event.time_stamp - first.time_stamp).round() > F64(pinch_time.ms()) { stop_waiting() }
}

fn stop_waiting() {
  @first_finger = none
  drawing.send_draft()
}

// These two ask afresh whether they can write, since Back may open a hunt in the middle of a
// gesture.
fn begin_writing(cell: Cell) {
  claim before drawing.begin_memo(_) { old hunting.current is none and old drawing.tool != :look }

  if not @can_write { return }
  is_draft = @gesture is :undecided(_) and @first_finger is not none
  @gesture = :writing
  drawing.begin_memo(cell, is_draft)
}

fn continue_writing(cell: Cell) {
  claim before drawing.continue_memo(_) { old hunting.current is none and old @gesture == :writing }

  if @can_write and @gesture == :writing { drawing.continue_memo(cell) }
}

fn write_if_undecided() {
  claim before begin_writing(_) { old @gesture is :undecided(_) }

  if @gesture is :undecided(start) { begin_writing(cell_under(start)) }
}

pub fn move(event: PointerEvent) {
  stop_waiting_if_late(event)
  if @pointers.move(event) is some(motion) {
    write_if_undecided()
    if @gesture == :moving { viewer.follow(motion) }
  }

  continue_writing(cell_under(event))
  viewer.point_at(Point { x: event.x, y: event.y })
}

pub fn lift(event: PointerEvent) {
  stop_waiting()
  if @pointers.lift(event) and not @is_echo { hunting.report(cell_under(event)) }
  write_if_undecided()
  end_gesture()
}

pub fn cancel(event: PointerEvent) {
  stop_waiting()
  @pointers.cancel(event)
  end_gesture()
}

fn end_gesture() {
  drawing.finish_memo()
  if @pointers.count() == 0 { @gesture = :idle }
}

// The arrows move the pointer, and Space or Enter is its button.
pub fn press_key(event: KeyEvent) {
  claim before begin_writing(_) { event.key is " " | "Enter" }

  if event.ctrl or event.meta or event.alt { return }
  stride = if event.shift { 10 } else { 1 }
  match event.key {
    "ArrowLeft" => viewer.step_pointer(-stride, 0)
    "ArrowRight" => viewer.step_pointer(stride, 0)
    "ArrowUp" => viewer.step_pointer(0, -stride)
    "ArrowDown" => viewer.step_pointer(0, stride)
    " " | "Enter" => if not event.repeat { press_at_pointer() }
    else => return
  }

  event.prevent_default()
  continue_writing(brush.cell_at(viewer.pointer))
}

fn press_at_pointer() {
  viewer.reveal_pointer()
  cell = brush.cell_at(viewer.pointer)
  if @can_write and @gesture == :idle { begin_writing(cell) } else { hunting.report(cell) }
}

// The wall may also lose the focus while a key is down, and then it never hears of its release.
pub fn release_key() {
  if @pointers.count() == 0 { end_gesture() }
}
