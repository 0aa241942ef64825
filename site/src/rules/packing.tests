import ./ledger { Group }
import ./seating { Pod }

// Links that people have sent rely on this format. A blank ledger is one run of 110,390 zeros.
expect pack(Ledger()) == codec.base64_url([1, 0xd8, 0xf9, 0x1a])

// A run that's longer than the wall is refused before any room is made for it.
expect unpack(codec.base64_url([1, 0xfc, 0xff, 0xff, 0xff, 0xff, 0xff, 0x7f])) is none
expect unpack("") is none and unpack("not a wall!") is none

test "a ledger reads back as it was, and not at all if it's cut short" (
  memos: List<(Group, Pod, u16)>,
  cut: u16,
) {
  var sent = Ledger()
  for (group, pod, copies) in memos { sent.send(group, pod, copies: copies) }
  text = pack(sent)
  expect unpack(text) == sent
  expect unpack(text[..cut % text.size]) is none
}

test "no bytes make it panic" (bytes: List<u8>) {
  found = unpack(codec.base64_url([version] + bytes))
  expect found is not some(sent) or unpack(pack(sent)) == sent
}
