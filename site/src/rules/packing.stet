// Writes a ledger as text that's short enough for a link.
//
// After a byte for the version, each run of equal counts is one varint: four times its length, plus
// the count. A count of 3 or more is written there as 3, and follows as a varint of its own.
import codec
import leb128
import ./ledger { Ledger, entry_count }

part packing_proof

const version: u8 = 1
const large = 3

pub fn pack(sent: Ledger) -> Text {
  claim written_in(result) == some(sent.counts)

  spec var runs: [Run] = []
  var bytes: List<u8> = [version]
  var start = 0
  for end in 1..=entry_count {
    invariant start < end and (end <= entry_count or start == entry_count)
    invariant every index in start..min(end, entry_count) {
      sent.counts[index] == sent.counts[start]
    }

    invariant bytes == [version] + runs.flat_map(run => run.bytes())
    invariant sent.counts[..start] == runs.flat_map(run => repeated(run.count, run.length))

    count = sent.counts[start]
    if end < entry_count and sent.counts[end] == count { continue }
    leb128.put(edit bytes, u64((end - start) * 4 + min(Int(count), large)))
    if count >= large { leb128.put(edit bytes, count) }
    spec runs += [Run { length: end - start, count }]
    prove sent.counts[start..end] == repeated(count, end - start)
    start = end
  }

  proof runs_read_back(runs)
  codec.base64_url(bytes)
}

// Returns none if the text has been cut short, or isn't a ledger at all.
pub fn unpack(text: Str) -> Ledger? {
  claim if written_in(text) is some(written) and written.size == entry_count {
    result is some(sent) and sent.counts == written
  }

  bytes = try codec.from_base64(text)
  if bytes.first() != version { return none }
  var counts = List<u16>(), at = 1
  while at < bytes.size {
    invariant if counts_in(bytes[1..]) is some(written) {
      counts_in(bytes[at..]) is some(rest) and written == counts + rest
    }

    run = try Int.of(try leb128.read(bytes, edit at))
    count = if run % 4 < large { u16(run % 4) } else { try u16.of(try leb128.read(bytes, edit at)) }
    if run / 4 > entry_count - counts.size { return none }
    counts.grow_by(run / 4, count)
  }

  Ledger.from_counts(counts)
}

pub proof fn reads_back(sent: Ledger) { claim unpack(pack(sent)) == sent }
