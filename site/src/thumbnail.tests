import json
import test_tabs { css }
import ./helpers { open_office }

test "a thumbnail has a color for each of a load's inks, and keeps other counts apart from them"
    with test_tabs {
  set_time_limit(120s)
  var sent = Ledger()
  for (pod, memos) in [(132, 3), (133, 3), (134, 3), (135, 6), (136, 9), (137, 1), (138, 2)] {
    sent.set(:holders(:staplers), pod, u16(memos))
  }

  tab = open_office(saved: json.encode(sent))
  tab.click("Hide it for a friend")
  paths = List.filled_by(5, index => css("figure path:nth-child({index + 1})"))
  expect paths.map(path => tab.attribute(path, "d") else "") == [
    "M132 0h1v1h-1zM0 1h2v1h-2z",
    "M2 1h1v1h-1z",
    "M3 1h1v1h-1z",
    "M4 1h1v1h-1z",
    "M5 1h1v1h-1z",
  ]
  expect Set.of(paths.map(path => tab.attribute(path, "fill"))).size == 5
}

test "every group's three inks have a shade each" {
  group = Group.numbered(each(0..10))
  expect Color.all.map(color => shade_of(inks.memos_for(group, color), group))
    == ["#8db9e8", "#2f4b85", "#d9482f"]
}
