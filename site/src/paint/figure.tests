import /site/src/rules/loads { Load }

test "all through a tuck, each sleeve ends under the load that it holds" {
  var person = Employee(Load.all[each(0..9)])
  person.set_memos(1, 0)
  for now in 0..=spin.tuck_ticks {
    parts = body(person, now)
    for index in [parts.size - 4, parts.size - 2] {
      (sleeve, held) = (parts[index], parts[index + 1])
      :rod(joints, _) = sleeve.solids[0].shape else panic("a sleeve is a rod")
      expect (sleeve.origin.x + joints[2].x - held.origin.x).abs() < 1e-9
      expect held.solids == props.model(person.load)
    }
  }
}
