// What has hold of the wall. That's one thing at a time, and nothing else can add to a stroke.
import ./hunting
import ./pad
import ./rules/brush { Cell }
import ./rules/camera { Camera }
import ./stroke
import ./viewer

// What a press is doing. A finger is `undecided` until it slides or lifts, since it may be the
// first half of a pinch. A `spent` press is still down, but neither draws nor moves the wall.
pub type Role = undecided | drawing | moving | spent

// One press of a mouse, a pen or a finger. `eye` is the view that it landed in, and an echo is the
// rest of a double click that closed a dialog.
pub data Press { landing: PointerEvent, eye: Camera, is_echo: Bool, role: Role }
  where role != :undecided or landing.touch

// If several pointers are down, the latest press has the wall.
pub type Holder = nobody | keys | pointer(Press)

pub var holder = Holder.nobody
pub live can_draw = pad.tool != :look and not hunting.is_on

pub fn Holder.has_role(self, role: Role) -> Bool { self is :pointer(press) and press.role == role }

// The press that's drawing, or that's about to.
pub fn Holder.drawing_press(self) -> Press? {
  if self is :pointer(press) and press.role is :undecided | :drawing { press } else { none }
}

fn Holder.is_drawing(self) -> Bool { self is :keys or @has_role(:drawing) }

pub fn give_to(press: Press) { @holder = :pointer(press) }

pub fn change_role(role: Role) {
  if @holder is :pointer(press) { @holder = :pointer(Press { ..press, role }) }
}

// These two ask afresh whether they can draw, since Back may open a hunt in the middle of a press.
pub fn begin_stroke(drawer: Holder, cell: Cell, is_draft: Bool = false) {
  claim before stroke.begin(_) { old hunting.current is none and old pad.tool != :look }

  if not @can_draw { return }
  viewer.hold_still()
  @holder = drawer
  stroke.begin(cell, is_draft)
}

pub fn extend_stroke(cell: Cell) {
  claim before stroke.extend(_) { old hunting.current is none and (old @holder).is_drawing() }

  if @can_draw and @holder.is_drawing() { stroke.extend(cell) }
}

pub fn release() { @holder = :nobody }
