// How far apart the mean colors of the wall's two halves are, where 2 is one person facing about.
fn contrast(sent: Ledger) -> F64 {
  half = pod_count / 2
  leans = List.filled_by(pod_count, pod => lean_of(sent, Load.all, pod))
  x = leans[..half].sum(lean => lean.x) - leans[half..].sum(lean => lean.x)
  y = leans[..half].sum(lean => lean.y) - leans[half..].sum(lean => lean.y)
  x.hypot(y) / F64(half)
}

test "busywork takes most of a picture's ghost away, and leaves no decoy idle" {
  var pictures = Ledger()
  for pod in 0..pod_count / 2 { pictures.send(:holders(:trophies), pod) }
  buried = bury(pictures, [:trophies])
  expect contrast(pictures) > 1.9
  expect contrast(buried) < 0.4
  expect List.filled_by(pod_count, pod => buried.memos(:ferns, pod)).all(memos => memos > 0)
}

test "every decoy gets every amount of busywork, whichever loads keep the pictures" {
  first = each(0..9)
  keepers = List.filled_by(1 + first % 8, index => Load.all[(first + index) % 9])
  buried = bury(Ledger(), keepers)
  for load in Load.all {
    amounts = Set.of(buried.layer(:holders(load)))
    expect (amounts.size, amounts.has(0)) == if keepers.has(load) { (1, true) } else { (12, false) }
  }
}
