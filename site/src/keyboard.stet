// The keys that work on the wall itself. The arrows move the pointer, and Space or Enter is its
// button. The shortcuts are in commands.stet.
import ./grip
import ./hand
import ./hunting
import ./rules/brush
import ./stroke
import ./viewer

pub fn press(event: KeyEvent) {
  claim before grip.begin_stroke(_, _) { event.key is " " | "Enter" }

  if event.ctrl or event.meta or event.alt { return }
  stride = if event.shift { 10 } else { 1 }
  match event.key {
    "ArrowLeft" => viewer.step_pointer(-stride, 0)
    "ArrowRight" => viewer.step_pointer(stride, 0)
    "ArrowUp" => viewer.step_pointer(0, -stride)
    "ArrowDown" => viewer.step_pointer(0, stride)
    " " | "Enter" => if not event.repeat { draw_or_guess() }
    else => return
  }

  event.prevent_default()
  steer()
}

fn draw_or_guess() {
  viewer.reveal_pointer()
  cell = brush.cell_at(viewer.pointer)
  if grip.can_draw and grip.holder is :nobody {
    grip.begin_stroke(:keys, cell)
  } else {
    hunting.guess(cell)
  }
}

fn steer() {
  // A key adds to no stroke that a pointer began.
  claim before grip.extend_stroke(_) { old grip.holder is :keys }

  if grip.holder is :keys { grip.extend_stroke(brush.cell_at(viewer.pointer)) }
}

// The wall may also lose the focus while a key is down, and then it never hears of its release.
pub fn release() {
  if hand.is_down() { return }
  stroke.finish()
  grip.release()
}
