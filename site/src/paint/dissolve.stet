// Fades from one filter's view to the next, so that a picture can be seen to come out of the
// confetti.
import browser
import /site/src/rules/ledger { Group }
import ./layout { ramp }
import ./sheet { Pen }

const length_ms = 350.0

pub type Dissolve { snapshot: Pen, filter: Group = :all_staff, ends_ms: F64 = 0.0 }

pub fn Dissolve.new() -> Dissolve { Dissolve { snapshot: sheet.spare(1, 1) } }

// Call this while the canvas still shows the last frame.
pub fn Dissolve.watch(edit self, pen: Pen, filter: Group, frame_ms: F64) {
  if filter == @filter { return }
  @filter = filter
  @ends_ms = frame_ms + length_ms
  sheet.fit_screen(@snapshot, pen.canvas.width, pen.canvas.height)
  @snapshot.clear_rect(0, 0, pen.canvas.width, pen.canvas.height)
  @snapshot.draw_image(pen.canvas, 0, 0)
}

pub fn Dissolve.paint(self, pen: Pen, frame_ms: F64) {
  if frame_ms >= @ends_ms { return }
  pen.global_alpha = ramp(@ends_ms - frame_ms, 0.0, length_ms)
  pen.draw_image(@snapshot.canvas, 0, 0)
  pen.global_alpha = 1
}
