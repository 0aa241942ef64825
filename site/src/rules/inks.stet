// What a memo does to the count in each pod that it reaches.
import ./employee { Employee }
import ./ledger { Group }
import ./loads { Load }
import ./spin { full_turn }

part inks_proof

pub table Ink | label: Str {
  routine     | "Routine"
  urgent      | "Urgent"
  final       | "Final"
  eraser      | "Eraser"
  pile_on     | "Pile on"
}

// The inks that each leave a color of their own.
pub const colors: List<Ink> = [:routine, :urgent, :final]

// Routine, Urgent and Final, in that order.
table counts_for(group: Group) -> (u16, u16, u16) {
  :holders(:staplers)                   => (3, 6, 9)
  :holders(:coffee)                     => (2, 3, 5)
  :holders(:phones) or :holders(:cakes) => (1, 2, 3)
  :holders(:trophies)                   => (1, 5, 6)
  :holders(:monitors)                   => (1, 6, 7)
  else                                  => (1, 2, 6)
}

// How many memos this ink leaves addressed to a group. Pile on adds to what's there, so it has
// none.
pub fn Ink.count_for(self, group: Group) -> u16? {
  (routine, urgent, final) = counts_for(group)
  match self {
    :routine => routine
    :urgent => urgent
    :final => final
    :eraser => 0
    :pile_on => none
  }
}

// Which of a group's three colors has this many memos, if any.
pub fn color_with(memos: u16, group: Group) -> Ink? {
  colors.first_where(ink => ink.count_for(group) == memos)
}

// The ink of a stamp's second tone.
pub fn Ink.next(self) -> Ink {
  match self {
    :routine => :urgent
    :urgent => :final
    :final => :routine
    :eraser | :pile_on => self
  }
}

// Once their tucks are done, staff who show two different inks are at least 55 degrees apart. The
// background is what Eraser leaves. A hunt gives all staff's picture to the ferns.
pub proof fn inks_stand_apart(
  group: Group,
  a: Ink,
  b: Ink,
  one: Employee,
  other: Employee,
  now: Int,
) {
  require a != b and a.count_for(group) == one.memos and b.count_for(group) == other.memos
  require one.load == other.load and one.is_done(now) and other.is_done(now)
  require group == :holders(one.load) or (group == :all_staff and one.load == :ferns)
  claim 55 * full_turn <= 360 * (one.facing(now) - other.facing(now)).abs() <= 305 * full_turn

  prove legible_loads.has(one.load)
  prove a.count_for(:holders(one.load)) == one.memos
    and b.count_for(:holders(one.load)) == other.memos
  prove is_wide((lead(one.load, one.memos) - lead(one.load, other.memos)).floor_mod(full_turn))

  stays_wide(now * spin.cruising_speed, lead(one.load, one.memos), lead(one.load, other.memos))
}
