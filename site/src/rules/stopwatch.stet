// The office's clock. It can be started and advanced, but never set.
import ./spin

const second_us = 1_000_000

// A hidden tab gets no frames. The office waits for it, so that nobody misses a tuck.
const longest_frame_us = second_us / 4

pub type Stopwatch { elapsed_us: Int }
  claim @elapsed_us >= 0
  // Time never runs backward.
  claim every method { @ticks() >= old @ticks() }

pub fn Stopwatch.new() -> Stopwatch {
  claim result.ticks() == 0

  Stopwatch { elapsed_us: 0 }
}

pub fn Stopwatch.ticks(self) -> Int {
  (@elapsed_us * spin.ticks_per_second + second_us / 2) / second_us
}

pub fn Stopwatch.advance(edit self, frame_ms: F64) {
  @elapsed_us += (frame_ms * 1000.0).round().to_int_clamped(0, longest_frame_us)
}
