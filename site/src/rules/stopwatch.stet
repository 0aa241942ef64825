// The office's clock. It can be started, advanced and hurried, but never set.
import ./spin

const second_us = 1_000_000

// A hidden tab gets no frames. The office waits for it, so that nobody misses a tuck.
const longest_frame_us = second_us / 4

// A hurry speeds up the whole clock. If it sped up only the tucks, the chairs would have to gain
// momentum to end as far ahead.
const hurry_rate = 6

pub type Stopwatch { elapsed_us: Int, pub readonly is_hurrying: Bool = false }
  claim @elapsed_us >= 0
  // Time never runs backward.
  claim every method { @ticks() >= old @ticks() }
  claim every method except [hurry] { old @is_hurrying or not @is_hurrying }

pub fn Stopwatch.new() -> Stopwatch {
  claim result.ticks() == 0 and not result.is_hurrying

  Stopwatch { elapsed_us: 0 }
}

pub fn Stopwatch.ticks(self) -> Int {
  (@elapsed_us * spin.ticks_per_second + second_us / 2) / second_us
}

pub fn Stopwatch.advance(edit self, frame_ms: F64) {
  // In a hurry, a frame counts for just six times as much.
  spec usual_us = (frame_ms * 1000.0).round().to_int_clamped(0, 250_000)
  claim @elapsed_us - old @elapsed_us == if old @is_hurrying { 6 * usual_us } else { usual_us }
  claim @is_hurrying == old @is_hurrying

  frame_us = (frame_ms * 1000.0).round().to_int_clamped(0, longest_frame_us)
  @elapsed_us += if @is_hurrying { hurry_rate * frame_us } else { frame_us }
}

pub fn Stopwatch.hurry(edit self) { @is_hurrying = true }

pub fn Stopwatch.end_hurry(edit self) { @is_hurrying = false }
