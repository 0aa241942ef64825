// The steps that show that the inks stand apart.
part of inks

// The build tries each load, since the prover can't work out what a tuck gains.
const legible_loads = Load.all.filter(load => is_legible(load))

fn is_legible(load: Load) -> Bool {
  all.all(a => all.all(b => {
    a == b
      or a.count_for(:holders(load)) is not some(one)
      or b.count_for(:holders(load)) is not some(other)
      or is_wide((lead(load, one) - lead(load, other)).floor_mod(full_turn))
  }))
}

fn lead(load: Load, memos: u16) -> Int { spin.gain(load, Int(memos) * spin.tuck_ticks) }

fn is_wide(angle: Int) -> Bool { 55 * full_turn <= 360 * angle <= 305 * full_turn }

proof fn stays_wide(turned: Int, one: Int, other: Int) {
  require is_wide((one - other).floor_mod(full_turn))
  claim is_wide(((turned + one).floor_mod(full_turn) - (turned + other).floor_mod(full_turn)).abs())
}
