// The physics of one chair. It's all done in whole numbers, so nothing is rounded and nothing
// drifts. Time is counted in ticks, and an angle in parts of `full_turn`.
import ./loads { Load }

pub const ticks_per_second = 60

// How far a chair turns in a tick while the arms are out. This number has 240 divisors, and the
// arms only ever stop where the inertia is one of them. That's what makes every speed exact.
pub const cruising_speed = 720_720
pub const ticks_per_turn = 15 * ticks_per_second
pub const full_turn = cruising_speed * ticks_per_turn

// In one tuck, the arms come in, stay in for a moment, and go out again.
pub const tuck_ticks = 120
const pull_ticks = 24

// The handbook promises this.
claim tuck_ticks == 2 * ticks_per_second

// How far the hands are from the chair's axis, in centimeters.
pub const longest_reach = 80
pub const shortest_reach = 14

// Inertia is in hundredths of a kg m², each of which is this many g cm².
const inertia_unit = 100_000
const body_inertia = 120

// An arm counts as this much more weight in its hand.
const arm_grams = 300

pub type Angle = Int where 0 <= it < full_turn
pub type Inertia = Int where it >= body_inertia and cruising_speed % it == 0

// How many ticks of a tuck have passed. Someone who isn't tucking is at phase 0.
pub type Phase = Int where 0 <= it < tuck_ticks

fn swung_grams(load: Load) -> Int { 2 * (arm_grams + load.grams) }

// The arms stop a little short of where they're going, at the next inertia that gives an exact
// speed.
fn notch_below(wanted: Int) -> Inertia {
  claim result <= max(wanted, body_inertia)

  for notch in reverse body_inertia..=wanted {
    if cruising_speed % notch == 0 { return notch }
  }

  body_inertia
}

// How far in the arms are, as the number of ticks that it takes to pull them there.
pub fn ticks_pulled(phase: Phase) -> Int { min(min(phase, tuck_ticks - phase), pull_ticks) }

pub fn inertia(load: Load, phase: Phase) -> Inertia {
  pulled = ticks_pulled(phase)
  wanted_reach = longest_reach - (longest_reach - shortest_reach) * pulled / pull_ticks
  notch_below(body_inertia + swung_grams(load) * wanted_reach * wanted_reach / inertia_unit)
}

// Where the hands are, in centimeters. It's worked out from the inertia, so the arms that are drawn
// are the ones that set the speed.
pub fn reach(load: Load, phase: Phase) -> F64 {
  claim 0.0 <= result <= 500.0

  radius(F64(swung_grams(load)), F64(swung_inertia(load, phase)))
}

// What the arms and their loads add to the body's inertia, in g cm².
fn swung_inertia(load: Load, phase: Phase) -> Int {
  claim 0 <= result <= swung_grams(load) * longest_reach * longest_reach

  (inertia(load, phase) - body_inertia) * inertia_unit
}

// How far from the axis a weight has to be, to have this moment of inertia.
fn radius(grams: F64, moment: F64) -> F64 {
  require 1000.0 <= grams <= 20_000.0 and 0.0 <= moment <= 2e8
  claim 0.0 <= result <= 500.0 and (grams * result * result - moment).abs() <= 0.001

  (moment / grams).sqrt()
}

proof fn radius_grows(grams: F64, less: F64, more: F64) {
  require 1000.0 <= grams <= 20_000.0 and 0.0 <= less <= 2e8 and 0.0 <= more <= 2e8
  require more - less >= 99_999.0
  claim radius(grams, more) - radius(grams, less) >= 0.001
}

// Each chair was given one push, just hard enough to bring it to the speed of all the others.
pub fn momentum(load: Load) -> Int { inertia(load, 0) * cruising_speed }

pub fn speed(load: Load, phase: Phase) -> Int {
  claim result * inertia(load, phase) == momentum(load)
  claim if phase == 0 { result == cruising_speed }

  // This is the momentum divided by the inertia, in an order that shows that it leaves no
  // remainder.
  inertia(load, 0) * (cruising_speed / inertia(load, phase))
}

// The nearer the hands are, the faster the chair turns. Rounding never hides a move of the arms.
pub proof fn arms_set_the_speed(load: Load, a: Phase, b: Phase) {
  claim (speed(load, a) == speed(load, b)) == (reach(load, a) == reach(load, b))
  claim (speed(load, a) > speed(load, b)) == (reach(load, a) < reach(load, b))
  claim if speed(load, a) > speed(load, b) { reach(load, b) - reach(load, a) >= 0.001 }

  if inertia(load, a) < inertia(load, b) { less_inertia_is_nearer(load, a, b) }
  if inertia(load, b) < inertia(load, a) { less_inertia_is_nearer(load, b, a) }
  prove if inertia(load, a) == inertia(load, b) {
    speed(load, a) == speed(load, b) and reach(load, a) == reach(load, b)
  }
}

proof fn less_inertia_is_nearer(load: Load, a: Phase, b: Phase) {
  require inertia(load, a) < inertia(load, b)
  claim speed(load, a) > speed(load, b)
  claim reach(load, b) - reach(load, a) >= 0.001 and reach(load, a) < reach(load, b)

  prove swung_inertia(load, b) - swung_inertia(load, a) >= inertia_unit

  radius_grows(F64(swung_grams(load)), F64(swung_inertia(load, a)), F64(swung_inertia(load, b)))
}

// How far a chair has pulled ahead of a cruising one after each tick of a tuck.
type Gains { load: Load, after: List<Int> }
  claim @after.size == tuck_ticks + 1 and @after[0] == 0
  claim every phase in 0..tuck_ticks {
    @after[phase + 1] == @after[phase] + speed(@load, phase) - cruising_speed
  }

fn Gains.new(load: Load) -> Gains {
  var after: List<Int> = [0]
  for phase in 0..tuck_ticks {
    after.push(after[phase] + speed(load, phase) - cruising_speed)
  }

  Gains { load, after }
}

fn Gains.total(self, ticks: Size) -> Int {
  ticks / tuck_ticks * @after[tuck_ticks] + @after[ticks % tuck_ticks]
}

const gains_by_load: List<Gains> = Load.all.map(load => Gains(load))

fn gains_of(load: Load) -> read Gains {
  claim result.load == load

  gains_by_load[Int(load)]
}

// How far a chair has pulled ahead after this many ticks of one tuck after another.
pub fn gain(load: Load, ticks: Size) -> Int { gains_of(load).total(ticks) }

pub proof fn gain_follows_speed(load: Load, ticks: u32) {
  claim gain(load, ticks + 1)
    == gain(load, ticks) + speed(load, ticks % tuck_ticks) - cruising_speed
}

pub fn degrees(angle: Int) -> F64 { F64(angle) * 360.0 / F64(full_turn) }

// How far ahead of the background some memos leave a chair, counting any whole turns.
pub fn degrees_gained(load: Load, memos: Int) -> F64 { degrees(gain(load, memos * tuck_ticks)) }

pub fn turns_per_minute(chair_speed: Int) -> F64 {
  F64(chair_speed * ticks_per_second * 60) / F64(full_turn)
}

// In kg m².
pub fn inertia_in_si(amount: Int) -> F64 { F64(amount) / 100.0 }

// In kg m² a second.
pub fn momentum_in_si(amount: Int) -> F64 {
  degrees(amount * ticks_per_second).to_radians() / 100.0
}
