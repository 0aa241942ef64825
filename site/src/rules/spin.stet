// The physics of one chair. It's all done in whole numbers, so nothing is rounded and nothing
// drifts. Time is counted in ticks, and an angle in parts of `full_turn`.
import ./loads { Load }

pub const ticks_per_second = 60

// How far a chair turns in a tick while the arms are out. This number has 240 divisors, and the
// arms only ever stop where the inertia is one of them. That's what makes every speed exact.
pub const cruising_speed = 720_720
pub const ticks_per_turn = 15 * ticks_per_second
pub const full_turn = cruising_speed * ticks_per_turn

// In one tuck, the arms come in, stay in for a moment, and go out again.
pub const tuck_ticks = 120
const pull_ticks = 24

// The handbook promises this.
claim tuck_ticks == 2 * ticks_per_second

// How far the hands are from the chair's axis, in centimeters.
pub const longest_reach = 80
pub const shortest_reach = 14

// Inertia is in hundredths of a kg m², each of which is this many g cm².
const inertia_unit = 100_000
const body_inertia = 120

// An arm counts as this much more weight in its hand.
const arm_grams = 300

pub type Angle = Int where 0 <= it < full_turn
pub type Inertia = Int where it >= body_inertia and cruising_speed % it == 0

// How many ticks of a tuck have passed. Someone who isn't tucking is at phase 0.
pub type Phase = Int where 0 <= it < tuck_ticks

fn swung_grams(load: Load) -> Int { 2 * (arm_grams + load.grams) }

// The arms stop a little short of where they're going, at the next inertia that gives an exact
// speed.
fn notch_below(wanted: Int) -> Inertia {
  for notch in reverse body_inertia..=wanted {
    if cruising_speed % notch == 0 { return notch }
  }

  body_inertia
}

// How far in the arms are, as the number of ticks that it takes to pull them there.
pub fn ticks_pulled(phase: Phase) -> Int { min(min(phase, tuck_ticks - phase), pull_ticks) }

pub fn inertia(load: Load, phase: Phase) -> Inertia {
  pulled = ticks_pulled(phase)
  wanted_reach = longest_reach - (longest_reach - shortest_reach) * pulled / pull_ticks
  notch_below(body_inertia + swung_grams(load) * wanted_reach * wanted_reach / inertia_unit)
}

// Where the hands are, in centimeters. It's worked out from the inertia, so the arms that are drawn
// are the ones that set the speed.
pub fn reach(load: Load, phase: Phase) -> F64 {
  (F64((inertia(load, phase) - body_inertia) * inertia_unit) / F64(swung_grams(load))).sqrt()
}

// Each chair was given one push, just hard enough to bring it to the speed of all the others.
pub fn momentum(load: Load) -> Int { inertia(load, 0) * cruising_speed }

pub fn speed(load: Load, phase: Phase) -> Int {
  claim result * inertia(load, phase) == momentum(load)
  claim if phase == 0 { result == cruising_speed }

  // This is the momentum divided by the inertia, in an order that shows that it leaves no
  // remainder.
  inertia(load, 0) * (cruising_speed / inertia(load, phase))
}

// How far a chair has pulled ahead of a cruising one after each tick of a tuck.
type Gains { load: Load, after: List<Int> }
  claim @after.size == tuck_ticks + 1 and @after[0] == 0
  claim every phase in 0..tuck_ticks {
    @after[phase + 1] == @after[phase] + speed(@load, phase) - cruising_speed
  }

fn Gains.new(load: Load) -> Gains {
  var after: List<Int> = [0]
  for phase in 0..tuck_ticks {
    after.push(after[phase] + speed(load, phase) - cruising_speed)
  }

  Gains { load, after }
}

fn Gains.total(self, ticks: Size) -> Int {
  ticks / tuck_ticks * @after[tuck_ticks] + @after[ticks % tuck_ticks]
}

const gains_by_load: List<Gains> = Load.all.map(load => Gains(load))

fn gains_of(load: Load) -> read Gains {
  claim result.load == load

  gains_by_load[Int(load)]
}

// How far a chair has pulled ahead after this many ticks of one tuck after another.
pub fn gain(load: Load, ticks: Size) -> Int { gains_of(load).total(ticks) }

pub proof fn gain_follows_speed(load: Load, ticks: u32) {
  claim gain(load, ticks + 1)
    == gain(load, ticks) + speed(load, ticks % tuck_ticks) - cruising_speed
}

pub fn degrees(angle: Int) -> F64 { F64(angle) * 360.0 / F64(full_turn) }

pub fn turns_per_minute(chair_speed: Int) -> F64 {
  F64(chair_speed * ticks_per_second * 60) / F64(full_turn)
}

// In kg m².
pub fn inertia_in_si(amount: Int) -> F64 { F64(amount) / 100.0 }

// In kg m² a second.
pub fn momentum_in_si(amount: Int) -> F64 {
  degrees(amount * ticks_per_second).to_radians() / 100.0
}
