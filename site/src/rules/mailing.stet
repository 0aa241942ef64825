// A mailing is what one click or one move of the pointer sends to some pods. It changes how many
// memos they have, and each memo asks for one tuck.
import ./flood
import ./inks { Ink }
import ./ledger { Group, Ledger }
import ./seating { Pod }

// The pods that a tool marks. Only a stamp has a second tone.
pub data Imprint { first_tone: List<Pod>, second_tone: List<Pod> = [] }

pub fn Imprint.pods(self) -> List<Pod> { @first_tone + @second_tone }

// A fill spreads over the drawing as it is when the mailing is entered.
pub type Reach = marks(Imprint) | fill(Pod)

fn Reach.imprint_on(self, counts: [u16]) -> Imprint {
  match self {
    :marks(imprint) => imprint
    :fill(start) => Imprint { first_tone: flood.region(counts, start) }
  }
}

// Once a mailing is written, nothing can change its group or its ink.
pub type Mailing { pub readonly to: Group, pub readonly ink: Ink, reach: Reach }

pub fn Mailing.new(to: Group, ink: Ink, take reach: Reach) -> Mailing {
  claim result.to == to and result.ink == ink

  Mailing { to, ink, reach }
}

pub fn Mailing.enter_in(self, edit sent: Ledger) {
  // No other group's picture changes.
  claim every group: Group {
    every pod: Pod {
      group == @to or sent.addressed_to(group, pod) == old sent.addressed_to(group, pod)
    }
  }

  spec reached = @reach.imprint_on((old sent).layer(@to))
  claim every pod: Pod {
    sent.addressed_to(@to, pod) == inked(old sent.addressed_to(@to, pod), @to, @ink, reached, pod)
  }

  imprint = @reach.imprint_on(sent.layer(@to))
  mark(edit sent, @to, @ink, imprint.first_tone, 1)
  mark(edit sent, @to, @ink.next(), imprint.second_tone, 2)
}

// Outside Pile on, a pod that's reached ends in its tone's ink, whatever was there.
spec fn inked(before: u16, to: Group, ink: Ink, imprint: Imprint, pod: Pod) -> Int? {
  if ink == :pile_on {
    min(before + imprint.first_tone.count_of(pod) + 2 * imprint.second_tone.count_of(pod), 65_535)
  } else if imprint.second_tone.has(pod) {
    Int(try ink.next().count_for(to))
  } else if imprint.first_tone.has(pod) {
    Int(try ink.count_for(to))
  } else {
    Int(before)
  }
}

// `copies` is how many memos Pile on adds.
fn mark(edit sent: Ledger, to: Group, ink: Ink, pods: [Pod], copies: u16) {
  for pod in pods {
    if ink.count_for(to) is some(count) {
      sent.set(to, pod, count)
    } else {
      sent.send(to, pod, copies: copies)
    }
  }
}
