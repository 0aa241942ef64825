type Event = memo | pause(ticks: u8)

test "it matches a chair that's simulated one tick at a time" (load: Load, events: List<Event>) {
  var employee = Employee(load), now = 0
  var angle = 0, ticks_left = 0
  for event in events {
    match event {
      :memo => {
        employee.set_memos(employee.memos + 1, now)
        ticks_left += tuck_ticks
      }
      :pause(ticks) => for _ in 0..ticks {
        angle += spin.momentum(load) / spin.inertia(load, (-ticks_left).floor_mod(tuck_ticks))
        ticks_left = max(ticks_left - 1, 0)
        now += 1
      }
    }

    expect employee.facing(now) == angle % full_turn
    expect employee.is_done(now) == (ticks_left == 0)
  }
}

test "a memo that's withdrawn leaves no trace" (load: Load, sent: u8, kept_for: u8, later: u8) {
  var undone = Employee(load), untouched = Employee(load)
  untouched.set_memos(1, 0)
  undone.set_memos(1, 0)
  undone.set_memos(2, sent)
  withdrawn = Int(sent) + kept_for
  undone.set_memos(1, withdrawn)
  expect undone.facing(withdrawn + later) == untouched.facing(withdrawn + later)
}

expect Employee(:ferns, memos: 3).is_done(0)
