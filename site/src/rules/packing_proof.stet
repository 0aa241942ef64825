// The format as the prover reads it, and why runs that are written one after another read back.
part of packing

spec data Run { length: Int, count: u16 } where 0 <= length <= entry_count

spec fn Run.head(self) -> Int { @length * 4 + min(Int(@count), large) }

spec fn Run.tail(self) -> [u8] {
  if @count >= large { leb128.encoding(@count) } else { [] }
}

spec fn Run.bytes(self) -> [u8] { leb128.encoding(@head()) + @tail() }
spec fn repeated(count: u16, length: Int) -> [u16] { range_list(0, length).map(_ => count) }

// The varint that these bytes start with, and what follows it.
spec fn next_number(bytes: [u8]) -> (Int, [u8])? {
  size = leb128.end(bytes, 0)
  if 0 < size <= bytes.size { (leb128.first(bytes), bytes[size..]) } else { none }
}

// The counts that some runs stand for.
spec fn counts_in(bytes: [u8]) -> [u16]? {
  decreases bytes.size

  if bytes.is_empty() { return [] }
  (head, rest) = try next_number(bytes)
  if head < 0 { return none }
  if head % 4 < large {
    return repeated(u16(head % 4), head / 4) + try counts_in(rest)
  }

  (count, after) = try next_number(rest)
  if not (0 <= count <= 65_535) { return none }
  repeated(u16(count), head / 4) + try counts_in(after)
}

// The counts that a link or a saved wall stands for.
pub spec fn written_in(text: Str) -> [u16]? {
  bytes = try codec.base64_decoded_across_lines(text)
  if bytes.first() == version { counts_in(bytes[1..]) } else { none }
}

proof fn run_reads_back(run: Run, rest: [u8]) {
  claim if counts_in(rest) is some(later) {
    counts_in(run.bytes() + rest) == some(repeated(run.count, run.length) + later)
  }
}

proof fn runs_read_back(runs: [Run]) {
  claim counts_in(runs.flat_map(run => run.bytes()))
    == some(runs.flat_map(run => repeated(run.count, run.length)))

  if runs.first() is some(first) {
    rest = runs[1..].flat_map(run => run.bytes())
    runs_read_back(runs[1..])
    run_reads_back(first, rest)
    prove runs.flat_map(run => run.bytes()) == first.bytes() + rest
  }
}
