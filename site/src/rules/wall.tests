import ./seating { seat_in }
import ./spin { tuck_ticks }

fn facings(wall: Wall, now: Int) -> Set<Int> {
  Set.of(wall.staff.map(person => Int(person.facing(now))))
}

test "a memo to all staff breaks the unison into nine directions, whenever it reaches each pod" {
  var sent = Ledger(), wall = Wall(sent)
  expect facings(wall, 77).size == 1
  for pod in 0..3 {
    sent.send(:all_staff, pod)
    wall.follow(sent, 100 + 17 * pod)
  }

  // The tenth direction is that of everyone else.
  expect facings(wall, 134 + tuck_ticks).size == 10
}

test "a memo to one load in one pod reaches one person" {
  var sent = Ledger(), wall = Wall(sent)
  sent.send(:holders(:cakes), 500)
  wall.follow(sent, 0)
  expect wall.staff.filter(person => person.memos > 0).map(person => person.load) == [:cakes]
  expect List.filled_by(9, place => Int(wall.at(seat_in(500, place)).memos)).sum() == 1
}

test "a wall that's opened later is the same as one that saw the memos arrive" {
  var sent = Ledger(), wall = Wall(sent)
  sent.send(:all_staff, 9)
  sent.send(:holders(:ferns), 9)
  wall.follow(sent, 40)
  reopened = Wall(sent)
  for seat in 0..headcount {
    expect reopened.at(seat).facing(999) == wall.at(seat).facing(999)
  }
}

test "someone who has answered a thousand memos takes two seconds over the next" {
  var sent = Ledger()
  sent.send(:all_staff, 0, copies: 1000)
  var wall = Wall(sent)
  sent.send(:all_staff, 0)
  wall.follow(sent, 50)
  expect [51, 169, 170].map(now => Int(wall.at(0).phase(now))) == [1, 119, 0]

  // One that comes in the middle of that tuck waits its turn.
  sent.send(:all_staff, 0)
  wall.follow(sent, 100)
  expect not wall.at(0).is_done(289) and wall.at(0).is_done(290)
}

test "a wall is busy until its last tuck ends, or is withdrawn" {
  var sent = Ledger()
  sent.send(:all_staff, 5, copies: 4)
  var wall = Wall(sent)
  expect not wall.is_busy(0)

  // The later memo is answered first.
  sent.send(:holders(:staplers), 9, copies: 3)
  wall.follow(sent, 10)
  sent.send(:holders(:ferns), 11_038)
  wall.follow(sent, 50)
  expect [50, 170, 369, 370].map(now => wall.is_busy(now)) == [true, true, true, false]

  sent.set(:holders(:staplers), 9, 0)
  wall.follow(sent, 60)
  expect wall.is_busy(169) and not wall.is_busy(170)
  wall.follow(Ledger(), 70)
  expect not wall.is_busy(70)
}
