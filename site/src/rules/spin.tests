expect turns_per_minute(cruising_speed) == 4.0

// Two 9.3 kg weights at 80 cm add 11.9 kg m² to the body's 1.2, and the notch below 1310 is 1287.
expect inertia(:ferns, 0) == 1287 and inertia(:ferns, tuck_ticks / 2) == 156
expect turns_per_minute(speed(:ferns, tuck_ticks / 2)) == 33.0

// 11.67 kg m² over 18.6 kg is 0.6274 m², whose root is 79.2 cm.
expect reach(:ferns, 0).to_fixed(1) == "79.2"

test "staplers gain a little, ferns gain a lot, and no two loads gain nearly the same" {
  gains = Load.all.map(load => degrees(gain(load, tuck_ticks)))
  expect gains[0].round() == 29.0 and gains[8].round() == 250.0
  for i in 1..gains.size { expect gains[i] > gains[i - 1] + 20.0 }
}

test "the arms come in and go out again, and the nearer they are the faster the chair turns" (
  load: Load,
) {
  expect reach(load, 0) > 75.0 and reach(load, tuck_ticks / 2) < 15.0
  for phase in 1..tuck_ticks {
    before = phase - 1
    expect (reach(load, phase) < reach(load, before)) == (speed(load, phase) > speed(load, before))
    expect (reach(load, phase) == reach(load, before))
      == (speed(load, phase) == speed(load, before))
    expect reach(load, phase) == reach(load, tuck_ticks - phase)
  }
}

// More memos can add up to nearly whole turns. Five leave the cakes only 6 degrees out.
test "a picture that's drawn up to four times over stands out from its background" {
  for load in Load.all {
    for memos in 1..=4 {
      expect 14.0 < degrees(gain(load, memos * tuck_ticks) % full_turn) < 346.0
    }
  }
}

expect [0, 1, 2].map(memos => degrees_gained(:ferns, memos).round()) == [0.0, 250.0, 501.0]
