fn counts_of(group: Group) -> List<u16> {
  Color.all.filter_map(color => Ink.color(color).count_for(group))
}

expect counts_of(:all_staff) == [1, 2, 6]

expect Load.all.map(load => counts_of(:holders(load)).map(count => "{count}").join(""))
  == ["369", "235", "123", "126", "123", "156", "167", "126", "126"]

expect all.map(ink => ink.next())
  == [:color(:urgent), :color(:final), :color(:routine), :eraser, :pile_on]

test "each load's three inks and its background are all at least 55 degrees apart" {
  for load in Load.all {
    leads = (counts_of(:holders(load)) + [0]).map(
      memos => spin.degrees(Employee(load, memos: memos).facing(0))
    )
    for later in 1..4 {
      for earlier in 0..later {
        expect 55.0 <= (leads[later] - leads[earlier]).abs() <= 305.0
      }
    }
  }
}
