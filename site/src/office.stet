// The staff and their clock.
import ./rules/ledger { Ledger }
import ./rules/spin
import ./rules/wall { Wall }

// A hidden tab gets no frames. The office waits for it, so that nobody misses a tuck.
const longest_frame_ms = 250.0

pub var staff = Wall(Ledger())
pub var is_paused = false
var elapsed_ms = 0.0

pub live now = (@elapsed_ms * F64(spin.ticks_per_second) / 1000.0).round().to_int_clamped(0)

task keep_time {
  run while not @is_paused

  var last_frame = await Window.next_frame()
  loop {
    frame = await Window.next_frame()
    @elapsed_ms += min(frame - last_frame, longest_frame_ms)
    last_frame = frame
  }
}

// This ends a pause, since a memo does nothing that can be seen until time passes.
pub fn follow(sent: Ledger) {
  @staff.follow(sent, @now)
  @is_paused = false
}

// Shows another wall, whose memos were all answered before anyone looked.
pub fn restaff(sent: Ledger) { @staff = Wall(sent) }

pub fn set_paused(is_paused_now: Bool) { @is_paused = is_paused_now }
