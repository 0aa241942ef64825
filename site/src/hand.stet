// Turns presses and drags on the wall into memos and moves of the camera.
import extra/gestures
import ./dialogs
import ./hunting
import ./pad
import ./rules/brush { Cell }
import ./rules/camera { Camera, Point }
import ./stroke
import ./viewer

type Touch = PointerEvent where it.touch

// Two fingers that land within this time of each other are a pinch.
const pinch_time = 300ms

// What began a stroke: the keyboard, or this press of a mouse, a pen or a finger.
type Writer = keys | pointer(PointerEvent)

// A finger is `undecided` until it moves or lifts, since it may be the first half of a pinch. A
// `spent` press is still down, but does nothing.
type Gesture = idle | undecided(Touch) | writing(Writer) | moving | spent

var gesture = Gesture.idle
var pointers = gestures.Pointers.new()

// A finger that's down, and has only just landed. What it draws meanwhile is only a draft.
var first_finger: Touch? = none

// The view that the latest press landed in.
var eye_at_press = Camera {}

// Whether the latest press was the rest of a double click that closed a dialog.
var is_echo = false

pub live can_write = pad.tool != :look and not hunting.is_on

fn cell_under(event: PointerEvent) -> Cell {
  brush.cell_at(viewer.eye.to_wall(Point { x: event.x, y: event.y }))
}

// Where the canvas was in the window, which changes as the page scrolls.
fn canvas_corner(event: PointerEvent) -> Point {
  Point { x: event.client_x - event.x, y: event.client_y - event.y }
}

// The press that's drawing, or that's about to.
fn drawing_press(current: Gesture) -> PointerEvent? {
  match current {
    :undecided(start) => start
    :writing(:pointer(start)) => start
    else => none
  }
}

// Whether there's a stroke that this pointer didn't begin. It has no say in that unless it's
// pressed.
fn is_bystander(event: PointerEvent) -> Bool {
  if drawing_press(@gesture) is some(start) {
    start.id != event.id
  } else {
    @gesture is :writing(:keys)
  }
}

pub fn press(event: PointerEvent) {
  claim before begin_writing(_, _) { event.button == 0 and not event.shift and not event.touch }

  stop_waiting_if_late(event)
  @pointers.press(event)
  viewer.point_at(Point { x: event.x, y: event.y })
  @eye_at_press = viewer.eye
  @is_echo = dialogs.is_echo(event)
  if not @can_write or @pointers.count() > 1 or event.button != 0 or event.shift {
    stroke.finish()
    @gesture = :moving
  } else if @is_echo {
    end_stroke()
  } else if event.touch {
    viewer.hold_still()
    @gesture = :undecided(event)
  } else {
    begin_writing(:pointer(event), cell_under(event))
  }
}

// These two hear the whole page, after the wall has had its turn, since half of a pinch may miss
// the wall.
pub fn press_anywhere(event: PointerEvent) {
  if not event.touch { return }
  stop_waiting_if_late(event)
  if @first_finger is none {
    @first_finger = event
    wait_for_second_finger()
  } else if stroke.drop_draft() or @gesture is :undecided(_) {
    @gesture = :moving
  }
}

pub fn lift_anywhere(event: PointerEvent) {
  if @first_finger?.id == event.id { stop_waiting() }
}

// This is for a finger that has come to rest, and so sends no more events.
action wait_for_second_finger() {
  restart if running

  await sleep(pinch_time)

  // After a stall, a timer can overtake touches that came in time. One longer wait would be used up
  // by the stall too, but each of these lets them through.
  for _ in 0..8 { await sleep(10ms) }
  stop_waiting()
}

// It goes by when the events happened, since a busy page hears of them late.
fn stop_waiting_if_late(event: PointerEvent) {
  first = @first_finger else return
  if (event.time_stamp - first.time_stamp).round() > F64(pinch_time.ms()) { stop_waiting() }
}

fn stop_waiting() {
  @first_finger = none
  stroke.send_draft()
}

// These two ask afresh whether they can write, since Back may open a hunt in the middle of a
// gesture.
fn begin_writing(writer: Writer, cell: Cell) {
  claim before stroke.begin(_) { old hunting.current is none and old pad.tool != :look }

  if not @can_write { return }
  is_draft = @gesture is :undecided(_) and @first_finger is not none
  viewer.hold_still()
  @gesture = :writing(writer)
  stroke.begin(cell, is_draft)
}

fn continue_writing(cell: Cell) {
  claim before stroke.extend(_) { old hunting.current is none and old @gesture is :writing(_) }

  if @can_write and @gesture is :writing(_) { stroke.extend(cell) }
}

fn write_if_undecided() {
  claim before begin_writing(_, _) { old @gesture is :undecided(_) }

  if @gesture is :undecided(start) { begin_writing(:pointer(start), cell_under(start)) }
}

fn end_stroke() {
  stroke.finish()
  @gesture = :spent
}

// A stroke that went on after the view had moved would be joined to wherever its pointer now lies.
live has_view_moved = not viewer.eye.is_like(@eye_at_press)

// This doesn't wait for the pointer's next move, since the view may have come back by then.
task watch_view {
  restart on @has_view_moved

  if @has_view_moved and drawing_press(@gesture) is not none { end_stroke() }
}

pub fn move(event: PointerEvent) {
  stop_waiting_if_late(event)
  motion = @pointers.move(event)
  if @gesture == :moving and motion is some(step) { viewer.follow(step) }
  steer(event, has_slid: motion is not none)
  if not is_bystander(event) { viewer.point_at(Point { x: event.x, y: event.y }) }
}

fn steer(event: PointerEvent, has_slid: Bool) {
  // A move adds to a stroke only if this pointer began it, and the wall lies as it did then.
  spec is_steering = drawing_press(old @gesture) is some(start)
    and start.id == event.id
    and (old viewer.eye).is_like(old @eye_at_press)
    and canvas_corner(event).is_at(canvas_corner(start))
  claim before write_if_undecided() { is_steering }
  claim before continue_writing(_) { is_steering }

  start = drawing_press(@gesture) else return
  if start.id != event.id { return }
  if @has_view_moved or not canvas_corner(event).is_at(canvas_corner(start)) { return end_stroke() }
  if has_slid { write_if_undecided() }
  continue_writing(cell_under(event))
}

pub fn leave(event: PointerEvent) {
  if not is_bystander(event) { viewer.stop_pointing() }
}

pub fn lift(event: PointerEvent) {
  if is_bystander(event) { return }
  stop_waiting()
  if @pointers.lift(event) and not @is_echo { hunting.report(cell_under(event)) }
  write_if_undecided()
  end_gesture()
}

pub fn cancel(event: PointerEvent) {
  if is_bystander(event) { return }
  stop_waiting()
  @pointers.cancel(event)
  end_gesture()
}

fn end_gesture() {
  stroke.finish()
  if @pointers.count() == 0 { @gesture = :idle }
}

// The arrows move the pointer, and Space or Enter is its button.
pub fn press_key(event: KeyEvent) {
  claim before begin_writing(_, _) { event.key is " " | "Enter" }

  if event.ctrl or event.meta or event.alt { return }
  stride = if event.shift { 10 } else { 1 }
  match event.key {
    "ArrowLeft" => viewer.step_pointer(-stride, 0)
    "ArrowRight" => viewer.step_pointer(stride, 0)
    "ArrowUp" => viewer.step_pointer(0, -stride)
    "ArrowDown" => viewer.step_pointer(0, stride)
    " " | "Enter" => if not event.repeat { press_at_pointer() }
    else => return
  }

  event.prevent_default()
  steer_by_keys()
}

fn steer_by_keys() {
  // A key adds to no stroke that a pointer began.
  claim before continue_writing(_) { old @gesture is :writing(:keys) }

  if @gesture is :writing(:keys) { continue_writing(brush.cell_at(viewer.pointer)) }
}

fn press_at_pointer() {
  viewer.reveal_pointer()
  cell = brush.cell_at(viewer.pointer)
  if @can_write and @gesture == :idle { begin_writing(:keys, cell) } else { hunting.report(cell) }
}

// The wall may also lose the focus while a key is down, and then it never hears of its release.
pub fn release_key() {
  if @pointers.count() == 0 { end_gesture() }
}
