import ./inks { Ink }

fn ledger_of(memos: [(Group, Int)]) -> Ledger {
  var sent = Ledger()
  for (group, pod) in memos { sent.send(group, pod) }
  sent
}

expect Hunt(Ledger()) is none
expect secrets(ledger_of([(:all_staff, 5)])) == ledger_of([(:holders(:ferns), 5)])

expect secrets(ledger_of([(:all_staff, 5), (:holders(:cakes), 6)]))
  == ledger_of([(:holders(:cakes), 6)])

expect keepers(practice(each(0..20))).size == 3

test "a picture is found by clicking near it, through its own filter" {
  var search =
    Hunt(ledger_of([(:holders(:cakes), 0), (:holders(:ferns), 99)])) else panic("it has two")
  (near, far) = (Cell { column: 3, row: 0 }, Cell { column: 4, row: 0 })
  expect search.report(:all_staff, near) == :unfiltered
  expect search.report(:holders(:phones), near) == :only_busywork
  expect search.report(:holders(:ferns), near) == :missed
  expect search.report(:holders(:cakes), far) == :missed
  expect search.report(:holders(:cakes), near) == :found
  expect search.report(:holders(:cakes), near) == :found_before
  expect not search.is_over()
}

test "an audit is wasted once, and not at all after the hunt is over" {
  var search = Hunt(ledger_of([(:holders(:cakes), 0)])) else panic("it has one")
  for load in [Load.phones, :phones, :cakes] { search.audit(load) }
  expect search.report(:holders(:cakes), Cell { column: 0, row: 0 }) == :found
  search.audit(:ferns)
  expect search.is_over() and search.wasted_audits() == 1
}

test "a lone dot can be found, whoever keeps it and whichever corner it's in" {
  for load in Load.all {
    (column, row) = [(0, 0), (132, 0), (0, 82), (132, 82)][Int(load) % 4]
    var search = Hunt(ledger_of([(:holders(load), row * 133 + column)])) else panic("it has one")
    expect search.hidden == [load]
    expect search.report(:holders(load), Cell { column, row }) == :found and search.is_over()
  }
}

test "a picture is faint only if most of it is" {
  var sent = ledger_of([(:holders(:cakes), 0)])
  for pod in 1..=2 {
    sent.send(:holders(:cakes), pod, copies: 5)
    expect Hunt(sent).map(search => search.is_faint(:cakes)) == (pod == 2)
  }
}

test "a practice hunt is stamped in Routine, with Urgent for the second tone" {
  sent = practice(each(0..20))
  for load in keepers(sent) {
    layer = sent.layer(:holders(load))
    tones = [Ink.color(:routine), :color(:urgent)].map(
      ink => layer.count(memos => ink.count_for(:holders(load)) == memos)
    )
    expect tones[0] > tones[1] > 0 and tones.sum() == layer.count(memos => memos > 0)
  }
}
