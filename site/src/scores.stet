// What this tab remembers of each hunt that it has opened.
import codec
import json
import sha256
import ./rules/hunt { Hunt, Score }
import ./rules/packing

// Where the open hunt's score is kept.
var open_key = ""

// Call this as a hunt opens. It's known by its pictures, which can take half a megabyte, so the key
// has a digest of them.
pub fn resume(search: Hunt) -> Hunt {
  @open_key = "score/{codec.hex(sha256.sha256(packing.pack(search.pictures)))}"
  kept = Storage.get(:session, @open_key) else return search
  search.with_score(json.try_decode<Score>(kept) else return search)
}

pub fn keep(score: Score) {
  // If this score can't be kept, an earlier one mustn't come back in its place.
  if not Storage.set(:session, @open_key, json.encode(score)) {
    _ = Storage.set(:session, @open_key, none)
  }
}
