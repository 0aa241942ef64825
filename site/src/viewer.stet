// How the wall is being looked at. Nothing here can change the staff.
import extra/gestures { Motion }
import ./rules/camera { Camera }

pub var eye = Camera {}

pub fn fit(width: F64, height: F64) {
  @eye = Camera { ..@eye, width: max(width, 1.0), height: max(height, 1.0) }

  // A motion that goes nowhere still pulls the wall's edges back to the new frame.
  @eye.follow(Motion { x: 0.0, y: 0.0 })
}

pub fn follow(motion: Motion) { @eye.follow(motion) }
