// All hundred thousand employees.
import ./employee { Employee }
import ./ledger { Ledger }
import ./loads { Load, load_count }
import ./seating { Pod, Seat, headcount, pod_of }

pub type Wall { staff: List<Employee> }
  claim @staff.size == headcount

// A wall whose staff have answered all of the ledger's memos by tick 0.
pub fn Wall.new(sent: Ledger) -> Wall {
  held = seating.hand_out_loads()
  staff = List.filled_by(
    headcount,
    seat => Employee(held[seat], memos: sent.memos(held[seat], pod_of(seat))),
  )
  Wall { staff }
}

pub fn Wall.at(self, seat: Seat) -> read Employee { @staff[seat] }

pub fn Wall.holder(self, load: Load, pod: Pod) -> Seat {
  claim @staff[result].load == load

  for place in 0..load_count {
    seat = seating.seat_in(pod, place)
    if @staff[seat].load == load { return seat }
  }

  panic("every pod has a holder of every load")
}

// Brings everyone's inbox up to date. Nothing else can change a wall.
pub fn Wall.follow(edit self, sent: Ledger, now: Int) {
  claim every seat in 0..headcount {
    has_followed(
      old @staff[seat],
      @staff[seat],
      sent.memos(old @staff[seat].load, pod_of(seat)),
      now,
    )
  }

  for seat in 0..headcount {
    memos = sent.memos(@staff[seat].load, pod_of(seat))
    if memos != @staff[seat].memos { @staff[seat].set_memos(memos, now) }
  }
}

// Everyone keeps their seat and their load. Unless a memo of theirs was withdrawn, they also keep
// their place in the turn and their speed.
spec fn has_followed(before: Employee, after: Employee, memos: u16, now: Int) -> Bool {
  after.load == before.load
    and after.memos == memos
    and (memos < before.memos
      or (after.facing(now) == before.facing(now) and after.speed(now) == before.speed(now)))
}
