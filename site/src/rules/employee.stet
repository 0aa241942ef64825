// One person on one chair. Where they face is a function of the time, so it can't depend on the
// frame rate, or on whether anyone is looking.
import ./loads { Load }
import ./spin { Angle, Inertia, Phase, cruising_speed, full_turn, tuck_ticks }

// Each memo is answered with one tuck. `started` is the tick at which the first would have begun,
// if they had all been done back to back.
pub type Employee { pub readonly load: Load, pub readonly memos: u16, started: Int }

// Someone who has answered all of their memos by tick 0.
pub fn Employee.new(load: Load, memos: u16 = 0) -> Employee {
  claim result.load == load and result.memos == memos
  claim result.is_current_at(0) and result.backlog(0) == 0

  Employee { load, memos, started: -Int(memos) * tuck_ticks }
}

pub fn Employee.ticks_tucked(self, now: Int) -> Size {
  (now - @started).clamp(0, Int(@memos) * tuck_ticks)
}

pub fn Employee.is_done(self, now: Int) -> Bool { @ticks_tucked(now) == Int(@memos) * tuck_ticks }

// The tick at which their last tuck ends.
pub fn Employee.done_at(self) -> Int { @started + Int(@memos) * tuck_ticks }

// How many ticks of tucking are still owed. Memos that have been answered don't count.
pub spec fn Employee.backlog(self, now: Int) -> Int {
  max(@started + @memos * tuck_ticks - max(now, @started), 0)
}

// None of their memos is dated after this tick.
pub spec fn Employee.is_current_at(self, now: Int) -> Bool { @started <= now }

pub fn Employee.phase(self, now: Int) -> Phase { @ticks_tucked(now) % tuck_ticks }

pub fn Employee.inertia(self, now: Int) -> Inertia { spin.inertia(@load, @phase(now)) }

pub fn Employee.reach(self, now: Int) -> F64 { spin.reach(@load, @phase(now)) }

pub fn Employee.speed(self, now: Int) -> Int {
  claim result * @inertia(now) == spin.momentum(@load)
  claim if @is_done(now) { result == cruising_speed }

  spin.speed(@load, @phase(now))
}

pub fn Employee.facing(self, now: Int) -> Angle {
  (now * cruising_speed + spin.gain(@load, @ticks_tucked(now))).floor_mod(full_turn)
}

// A new memo waits for any tuck that's under way. A lower count withdraws memos, and takes back the
// tucks that answered them.
pub fn Employee.set_memos(edit self, memos: u16, now: Int) {
  claim @memos == memos and @load == old @load

  // Getting a memo never jolts a chair.
  claim if memos >= old @memos {
    @facing(now) == old @facing(now) and @speed(now) == old @speed(now)
  }

  // Nobody is left with their arms in.
  claim every later: Size {
    if later >= now + Int(memos) * tuck_ticks { @is_done(later) and @phase(later) == 0 }
  }

  // Each memo adds one tuck to what's owed, and each one that's withdrawn takes one away.
  claim @backlog(now) == max(old @backlog(now) + (memos - old @memos) * tuck_ticks, 0)
  claim @is_current_at(now)

  @started = now - @ticks_tucked(now)
  @memos = memos
}

// With no more memos, they're done exactly as their backlog runs out, and they stay done.
pub proof fn arms_go_out_on_time(employee: Employee, now: Int, later: Int) {
  require employee.is_current_at(now) and later >= now
  claim employee.backlog(later) == max(employee.backlog(now) - (later - now), 0)
  claim employee.is_done(later) == (later >= now + employee.backlog(now))
  claim if employee.is_done(later) { employee.is_cruising(later) }
}

// They owe no tucks, their arms are right out, and they turn at the common speed.
pub spec fn Employee.is_cruising(self, now: Int) -> Bool {
  @is_done(now) and @phase(now) == 0 and @speed(now) == cruising_speed
}

pub proof fn turns_by_its_speed(employee: Employee, now: Size) {
  claim employee.facing(now + 1)
    == (employee.facing(now) + employee.speed(now)).floor_mod(full_turn)

  spin.gain_follows_speed(employee.load, u32(employee.ticks_tucked(now)))
}

pub proof fn speed_changes_only_when_arms_move(employee: Employee, earlier: Int, later: Int) {
  claim (employee.speed(earlier) == employee.speed(later))
    == (employee.inertia(earlier) == employee.inertia(later))
  claim (employee.speed(earlier) == employee.speed(later))
    == (employee.reach(earlier) == employee.reach(later))

  spin.arms_set_the_speed(employee.load, employee.phase(earlier), employee.phase(later))
}

// This is why a filtered picture is crisp. It doesn't matter when the memos came.
pub proof fn colleagues_end_in_step(a: Employee, b: Employee, now: Int) {
  require a.load == b.load and a.memos == b.memos and a.is_done(now) and b.is_done(now)
  claim a.facing(now) == b.facing(now)
}

// How far ahead they are of someone who has had no memos.
spec fn Employee.lead(self, now: Int) -> Int {
  (@facing(now) - Employee(@load).facing(now)).floor_mod(full_turn)
}

// A hurry changes only the ticks at which memos come and the wall is seen, and neither matters.
pub proof fn hurrying_keeps_the_picture(hurried: Employee, waited: Employee, now: Int, then: Int) {
  require hurried.load == waited.load and hurried.memos == waited.memos
  require hurried.is_done(now) and waited.is_done(then)
  claim hurried.lead(now) == waited.lead(then)

  gained = spin.gain(hurried.load, hurried.ticks_tucked(now))
  background_cancels(now * cruising_speed, gained)
  background_cancels(then * cruising_speed, gained)
}

proof fn background_cancels(turned: Int, gained: Int) {
  claim ((turned + gained).floor_mod(full_turn) - turned.floor_mod(full_turn)).floor_mod(full_turn)
    == gained.floor_mod(full_turn)
}

pub proof fn undisturbed_staff_turn_in_unison(a: Employee, b: Employee, now: Int) {
  require a.memos == 0 and b.memos == 0
  claim a.facing(now) == b.facing(now)
}
