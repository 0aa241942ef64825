test "a minute is 3,600 ticks at any frame rate" {
  rate = each(5, 30, 60, 144)
  var watch = Stopwatch()
  for _ in 0..60 * rate { watch.advance(1000.0 / F64(rate)) }
  expect watch.ticks() == 3600
}

test "a long gap counts as a quarter of a second, and a frame from the past as nothing" {
  var watch = Stopwatch()
  watch.advance(60_000.0)
  watch.advance(-100.0)
  expect watch.ticks() == 15
}

test "ten seconds of a hurry are a minute at any frame rate, and then the rate is as it was" {
  rate = each(5, 30, 60, 144)
  var watch = Stopwatch()
  watch.hurry()
  for _ in 0..10 * rate { watch.advance(1000.0 / F64(rate)) }
  expect watch.ticks() == 3600
  watch.end_hurry()
  for _ in 0..rate { watch.advance(1000.0 / F64(rate)) }
  expect watch.ticks() == 3660
}
