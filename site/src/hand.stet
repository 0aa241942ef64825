// Follows a press of a mouse, a pen or a finger on the wall: it lands, it moves, and it lifts.
import extra/gestures
import ./dialogs
import ./grip { Press, Role }
import ./hunting
import ./pinch
import ./rules/brush { Cell }
import ./rules/camera { Point }
import ./stroke
import ./viewer

var pointers = gestures.Pointers.new()

pub fn is_down() -> Bool { @pointers.count() > 0 }

pub fn land(event: PointerEvent) {
  claim before grip.begin_stroke(_, _) { event.button == 0 and not event.shift and not event.touch }

  pinch.send_draft_if_too_late(event)
  @pointers.press(event)
  viewer.point_at(pixel_under(event))
  is_echo = dialogs.is_echo(event)
  press = Press { landing: event, eye: viewer.eye, is_echo, role: first_role(event, is_echo) }
  grip.give_to(press)
  match press.role {
    :moving | :spent => stroke.finish()
    :undecided => viewer.hold_still()
    :drawing => grip.begin_stroke(:pointer(press), cell_under(event))
  }
}

fn first_role(event: PointerEvent, is_echo: Bool) -> Role {
  if not grip.can_draw or @pointers.count() > 1 or event.button != 0 or event.shift {
    return :moving
  }

  if is_echo { return :spent }
  if event.touch { :undecided } else { :drawing }
}

pub fn move(event: PointerEvent) {
  pinch.send_draft_if_too_late(event)
  motion = @pointers.move(event)
  if grip.holder.has_role(:moving) and motion is some(step) { viewer.follow(step) }
  steer(event, has_slid: motion is not none)
  if not is_bystander(event) { viewer.point_at(pixel_under(event)) }
}

fn steer(event: PointerEvent, has_slid: Bool) {
  // A move adds to a stroke only if this pointer began it, and the wall lies as it did then.
  spec is_steering = (old grip.holder).drawing_press() is some(began)
    and began.landing.id == event.id
    and (old viewer.eye).is_like(began.eye)
    and canvas_corner(event).is_at(canvas_corner(began.landing))
  claim before draw_if_undecided() { is_steering }
  claim before grip.extend_stroke(_) { is_steering }

  press = grip.holder.drawing_press() else return
  if press.landing.id != event.id { return }
  if has_wall_moved(press, event) { return cut_stroke_short() }
  if has_slid { draw_if_undecided() }
  grip.extend_stroke(cell_under(event))
}

// A finger's stroke begins where it landed. It's only a draft while a pinch may still come of it.
fn draw_if_undecided() {
  claim before grip.begin_stroke(_, _) { (old grip.holder).has_role(:undecided) }

  if grip.holder is :pointer(press) and press.role == :undecided {
    drawer = Press { ..press, role: :drawing }
    grip.begin_stroke(:pointer(drawer), cell_under(press.landing), is_draft: pinch.is_possible)
  }
}

// Whether the view has zoomed or panned since a press landed, or the page had scrolled by the time
// of its latest event. A stroke that went on would be joined to wherever its pointer now lies.
fn has_wall_moved(press: Press, latest: PointerEvent) -> Bool {
  not viewer.eye.is_like(press.eye) or not canvas_corner(latest).is_at(canvas_corner(press.landing))
}

live is_stroke_adrift =
  grip.holder.drawing_press() is some(press) and has_wall_moved(press, press.landing)

// This doesn't wait for the pointer's next move, since the view may have come back by then.
task watch_view {
  restart on @is_stroke_adrift

  if @is_stroke_adrift { cut_stroke_short() }
}

// The pointer is still down, but draws no more.
fn cut_stroke_short() {
  stroke.finish()
  grip.change_role(:spent)
}

pub fn leave(event: PointerEvent) {
  if not is_bystander(event) { viewer.stop_pointing() }
}

pub fn lift(event: PointerEvent) {
  if is_bystander(event) { return }
  pinch.stop_waiting_and_send_draft()
  is_tap = @pointers.lift(event)
  if is_tap and grip.holder is :pointer(press) and not press.is_echo {
    hunting.guess(cell_under(event))
  }

  draw_if_undecided()
  let_go()
}

pub fn cancel(event: PointerEvent) {
  if is_bystander(event) { return }
  pinch.stop_waiting_and_send_draft()
  @pointers.cancel(event)
  let_go()
}

// The wall is free again once the last pointer has gone.
fn let_go() {
  stroke.finish()
  if not is_down() { grip.release() }
}

// Whether there's a stroke that this pointer didn't begin. It has no say in that unless it's
// pressed.
fn is_bystander(event: PointerEvent) -> Bool {
  press = grip.holder.drawing_press() else return grip.holder is :keys
  press.landing.id != event.id
}

fn pixel_under(event: PointerEvent) -> Point { Point { x: event.x, y: event.y } }

fn cell_under(event: PointerEvent) -> Cell { brush.cell_at(viewer.eye.to_wall(pixel_under(event))) }

// Where the canvas was in the window, which changes as the page scrolls.
fn canvas_corner(event: PointerEvent) -> Point {
  Point { x: event.client_x - event.x, y: event.client_y - event.y }
}
