// What this tab remembers of each hunt that it has opened.
import codec
import json
import sha256
import ./rules/hunt { Hunt, Score }
import ./rules/packing

// A hunt is known by its pictures. They can take half a megabyte, so this is a digest of them.
fn key_of(search: Hunt) -> Text {
  "score/{codec.hex(sha256.sha256(packing.pack(search.pictures)))}"
}

pub fn keep(search: Hunt) {
  key = key_of(search)

  // If this score can't be kept, an earlier one mustn't come back in its place.
  if not Storage.set(:session, key, json.encode(search.score())) {
    _ = Storage.set(:session, key, none)
  }
}

pub fn resume(search: Hunt) -> Hunt {
  kept = Storage.get(:session, key_of(search)) else return search
  search.with_score(json.try_decode<Score>(kept) else return search)
}
