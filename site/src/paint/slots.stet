// Decides where on a sheet each sprite is kept. One that's still wanted stays where it is.

pub type Slots { by_key: Map<Int, Int> }

pub fn Slots.new() -> Slots { Slots { by_key: Map() } }

pub fn Slots.of_key(self, key: Int) -> Int {
  @by_key.get(key) else panic("every wanted key has a slot")
}

// Forgets all other keys, and gives the lowest free slots to those that are new, which it returns.
pub fn Slots.keep(edit self, wanted: [Int]) -> List<Int> {
  wanted_set = Set.of(wanted)
  @by_key.retain((key, _) => wanted_set.has(key))
  taken = Set.of(@by_key.values())
  fresh = wanted.filter(key => not @by_key.has(key))
  var slot = 0
  for key in fresh {
    while taken.has(slot) { slot += 1 }
    @by_key[key] = slot
    slot += 1
  }

  fresh
}

test "a new key takes the slot of one that's no longer wanted" {
  var slots = Slots()
  expect slots.keep([70, 80, 90]) == [70, 80, 90]
  expect slots.keep([50, 60, 80, 40]) == [50, 60, 40]
  expect [50, 60, 80, 40].map(key => slots.of_key(key)) == [0, 2, 1, 3]
}
