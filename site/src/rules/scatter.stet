// A number below `count` that looks random, but is the same in every browser. Each `topic` gives
// another choice for the same key.
pub fn scatter(key: Int, topic: Int, count: Int) -> Int {
  require count > 0
  claim 0 <= result < count

  var bits = u32.wrap(key) *% 0x9e3779b1 +% u32.wrap(topic) *% 0x7feb352d
  bits = (bits ^ (bits >> 16)) *% 0x85ebca6b
  bits = (bits ^ (bits >> 13)) *% 0xc2b2ae35
  Int(bits >> 8) % count
}
