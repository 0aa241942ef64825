// With only a few pods and groups, random mailings often overlap.
type Corner = Int where 0 <= it < 3
type Few = Int where 0 <= it < 10
data Written { to: Few, ink: Ink, first_tone: Set<Corner>, second_tone: Set<Corner> }

// For each group in the To field's order: Routine, Urgent, Final and Routine again. This is
// README.md's table, written out again so that a slip in inks.stet can't change both.
const expected_counts: List<List<Int>> = [
  [1, 2, 6, 1], [3, 6, 9, 3], [2, 3, 5, 2], [1, 2, 3, 1], [1, 2, 6, 1],
  [1, 2, 3, 1], [1, 5, 6, 1], [1, 6, 7, 1], [1, 2, 6, 1], [1, 2, 6, 1],
]

test "mailings in any ink match a plain table of counts" (mailings: List<Written>) {
  var sent = Ledger(), model = List.filled(10, List.filled(3, 0))
  for mailing in mailings {
    var imprint = Imprint { first_tone: [] }
    for pod in 0..3 {
      if not mailing.first_tone.has(pod) and not mailing.second_tone.has(pod) { continue }
      tone = if mailing.second_tone.has(pod) { 1 } else { 0 }
      if tone == 0 { imprint.first_tone.push(pod) } else { imprint.second_tone.push(pod) }
      model[mailing.to][pod] = match mailing.ink {
        :color(:routine) => expected_counts[mailing.to][tone]
        :color(:urgent) => expected_counts[mailing.to][1 + tone]
        :color(:final) => expected_counts[mailing.to][2 + tone]
        :eraser => 0
        :pile_on => model[mailing.to][pod] + 1 + tone
      }
    }

    Mailing(Group.numbered(mailing.to), mailing.ink, :marks(imprint)).enter_in(edit sent)
  }

  for group, counts in model {
    expect sent.layer(Group.numbered(group))[..4].map(count => Int(count)) == counts + [0]
  }
}
