// What a mailing does to the count in each pod that it reaches.
import ./employee { Employee }
import ./ledger { Group }
import ./loads { Load }
import ./spin { full_turn }

part inks_proof

// The three inks that each leave a color of their own. `print` is how a thumbnail shows it.
pub table Color | label: Str | print: Literal {
  routine       | "Routine"  | "#8db9e8"
  urgent        | "Urgent"   | "#2f4b85"
  final         | "Final"    | "#d9482f"
}

// How many memos a color leaves addressed to a group.
pub table memos_for(group: Group, color: Color) -> u16 {
  :holders(:staplers)                   | :routine => 3
  :holders(:staplers)                   | :urgent  => 6
  :holders(:staplers)                   | :final   => 9
  :holders(:coffee)                     | :routine => 2
  :holders(:coffee)                     | :urgent  => 3
  :holders(:coffee)                     | :final   => 5
  :holders(:phones) or :holders(:cakes) | :routine => 1
  :holders(:phones) or :holders(:cakes) | :urgent  => 2
  :holders(:phones) or :holders(:cakes) | :final   => 3
  :holders(:trophies)                   | :routine => 1
  :holders(:trophies)                   | :urgent  => 5
  :holders(:trophies)                   | :final   => 6
  :holders(:monitors)                   | :routine => 1
  :holders(:monitors)                   | :urgent  => 6
  :holders(:monitors)                   | :final   => 7
  _                                     | :routine => 1
  _                                     | :urgent  => 2
  _                                     | :final   => 6
}

// Which of a group's three colors has this many memos, if any.
pub fn color_with(memos: u16, group: Group) -> Color? {
  Color.all.first_where(color => memos_for(group, color) == memos)
}

pub type Ink = color(Color) | eraser | pile_on

// These are in the memo pad's order.
pub const all: List<Ink> = Color.all.map(color => Ink.color(color)) + [:eraser, :pile_on]

pub fn Ink.label(self) -> Str {
  match self {
    :color(color) => color.label
    :eraser => "Eraser"
    :pile_on => "Pile on"
  }
}

// How many memos this ink leaves addressed to a group. Pile on adds to what's there, so it has
// none.
pub fn Ink.count_for(self, group: Group) -> u16? {
  match self {
    :color(color) => memos_for(group, color)
    :eraser => 0
    :pile_on => none
  }
}

// The ink of a stamp's second tone. The last color is followed by the first.
pub fn Ink.next(self) -> Ink {
  :color(color) = self else return self
  :color(Color.all[(Int(color) + 1) % Color.all.size])
}

// Once their tucks are done, staff who show two different inks are at least 55 degrees apart. The
// background is what Eraser leaves. A hunt gives all staff's picture to the ferns.
pub proof fn inks_stand_apart(
  group: Group,
  a: Ink,
  b: Ink,
  one: Employee,
  other: Employee,
  now: Int,
) {
  require a != b and a.count_for(group) == one.memos and b.count_for(group) == other.memos
  require one.load == other.load and one.is_done(now) and other.is_done(now)
  require group == :holders(one.load) or (group == :all_staff and one.load == :ferns)
  claim 55 * full_turn <= 360 * (one.facing(now) - other.facing(now)).abs() <= 305 * full_turn

  prove legible_loads.has(one.load)
  prove a.count_for(:holders(one.load)) == one.memos
    and b.count_for(:holders(one.load)) == other.memos
  prove is_wide((lead(one.load, one.memos) - lead(one.load, other.memos)).floor_mod(full_turn))

  stays_wide(now * spin.cruising_speed, lead(one.load, one.memos), lead(one.load, other.memos))
}
