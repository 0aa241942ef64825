// Writes a ledger as text that's short enough for a link.
//
// After a byte for the version, each run of equal counts is one varint: four times its length, plus
// the count. A count of 3 or more is written there as 3, and follows as a varint of its own.
import codec
import leb128
import ./ledger { Ledger, entry_count }

const version: u8 = 1
const large = 3

pub fn pack(sent: Ledger) -> Text {
  var bytes: List<u8> = [version]
  var start = 0
  for end in 1..=entry_count {
    count = sent.counts[start]
    if end < entry_count and sent.counts[end] == count { continue }
    leb128.put(edit bytes, u64((end - start) * 4 + min(Int(count), large)))
    if count >= large { leb128.put(edit bytes, count) }
    start = end
  }

  codec.base64_url(bytes)
}

// Returns none if the text has been cut short, or isn't a ledger at all.
pub fn unpack(text: Str) -> Ledger? {
  bytes = try codec.from_base64(text)
  if bytes.first() != version { return none }
  var counts = List<u16>(), at = 1
  while at < bytes.size {
    run = try Int.of(try leb128.read(bytes, edit at))
    count = if run % 4 < large { u16(run % 4) } else { try u16.of(try leb128.read(bytes, edit at)) }
    if run / 4 > entry_count - counts.size { return none }
    counts.grow_by(run / 4, count)
  }

  Ledger.from_counts(counts)
}
