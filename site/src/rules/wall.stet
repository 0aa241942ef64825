// All hundred thousand employees.
import ./employee { Employee }
import ./ledger { Ledger }
import ./loads { Load, load_count }
import ./seating { Pod, Seat, headcount, pod_of }
import ./spin { tuck_ticks }

// `delivered` is the tick at which memos were last delivered, and `done_at` the first from then on
// at which nobody has a tuck left.
pub type Wall { staff: List<Employee>, delivered: Int = 0, done_at: Int = 0 }
  claim @staff.size == headcount
  // A seat has the same load on every wall.
  claim every seat: Seat { @staff[seat].load == seating.hand_out_loads()[seat] }
  // Every pod has a holder of every load.
  claim every pod: Pod {
    every load: Load {
      any place in 0..load_count { @staff[seating.seat_in(pod, place)].load == load }
    }
  }
  claim every person in @staff { person.is_current_at(@delivered) }
  claim every seat: Seat { @staff[seat].done_at() <= @done_at }
  claim @done_at == @delivered or any seat: Seat { @staff[seat].done_at() == @done_at }

// A wall whose staff have answered all of the ledger's memos by tick 0.
pub fn Wall.new(sent: Ledger) -> Wall {
  claim result.shows(sent)
  claim every seat: Seat {
    every now: Size { result.at(seat).is_cruising(now) }
  }

  held = seating.hand_out_loads()
  staff = List.filled_by(
    headcount,
    seat => Employee(held[seat], memos: sent.memos(held[seat], pod_of(seat))),
  )
  Wall { staff }
}

// Everyone has had just the memos that the ledger has for their load in their pod.
pub spec fn Wall.shows(self, sent: Ledger) -> Bool {
  every seat: Seat { @at(seat).memos == sent.memos(@at(seat).load, pod_of(seat)) }
}

pub fn Wall.at(self, seat: Seat) -> read Employee { @staff[seat] }

pub fn Wall.is_busy(self, now: Int) -> Bool {
  // It's busy just while someone has a tuck to finish.
  claim if now >= @delivered {
    result == any seat: Seat { not @staff[seat].is_done(now) }
  }

  now < @done_at
}

pub fn Wall.holder(self, load: Load, pod: Pod) -> Seat {
  claim @staff[result].load == load and pod_of(result) == pod
  claim any place in 0..load_count { result == seating.seat_in(pod, place) }
  claim never panics

  for place in 0..load_count {
    seat = seating.seat_in(pod, place)
    if @staff[seat].load == load { return seat }
  }

  panic("every pod has a holder of every load")
}

// Brings everyone's inbox up to date. Nothing else can change a wall.
pub fn Wall.follow(edit self, sent: Ledger, now: Int) {
  require now >= @delivered
  claim @shows(sent)
  claim every seat in 0..headcount {
    has_followed(
      old @staff[seat],
      @staff[seat],
      sent.memos(old @staff[seat].load, pod_of(seat)),
      now,
    )
  }

  // Nobody is left with their arms in. They finish what they owed, and one tuck for each new memo.
  claim every seat: Seat {
    before = old @staff[seat]
    owed = before.backlog(now) + (@staff[seat].memos - before.memos) * tuck_ticks
    every later: Size {
      later < now or @staff[seat].is_cruising(later) == (later >= now + owed)
    }
  }

  @delivered = now
  @done_at = now
  for seat in 0..headcount {
    invariant @done_at == now or any earlier in 0..seat { @staff[earlier].done_at() == @done_at }

    memos = sent.memos(@staff[seat].load, pod_of(seat))
    if memos != @staff[seat].memos { @staff[seat].set_memos(memos, now) }
    @done_at = max(@done_at, @staff[seat].done_at())
  }
}

// Everyone keeps their seat and their load. Unless a memo of theirs was withdrawn, they also keep
// their place in the turn and their speed.
spec fn has_followed(before: Employee, after: Employee, memos: u16, now: Int) -> Bool {
  after.load == before.load
    and after.memos == memos
    and (memos < before.memos
      or (after.facing(now) == before.facing(now) and after.speed(now) == before.speed(now)))
}

// Once someone has answered their memos, a reload puts them where they'd be at the same tick.
pub proof fn reopens_as_it_was(wall: Wall, sent: Ledger, seat: Seat, now: Size) {
  require wall.shows(sent) and wall.at(seat).is_done(now)
  claim Wall(sent).at(seat).load == wall.at(seat).load
  claim Wall(sent).at(seat).facing(now) == wall.at(seat).facing(now)
}
