// Why storing a field leaves the earlier ones as they were.

part of placements

spec fn byte_of(word: u64, k: Int) -> Int {
  if 0 <= k < 8 { (word >> (8 * k)) & 255 } else { 0 }
}

proof fn still_holds(before: [u8], after: [u8], at: Int, mask: Mask, value: Int) {
  require holds(before, at, mask, value), before.size == after.size
  require every byte in 0..min(at + width_of(mask), before.size) { before[byte] == after[byte] }
  claim holds(after, at, mask, value)

  prove every k in 0..8 {
    byte_of(before.load_le64(at), k) == before[at + k]
      and byte_of(after.load_le64(at), k) == after[at + k]
  }

  low_bytes_decide(before.load_le64(at), after.load_le64(at), mask)
}

proof fn low_bytes_decide(a: u64, b: u64, mask: Mask) {
  claim if every k in 0..8 { k >= width_of(mask) or byte_of(a, k) == byte_of(b, k) } {
    a & u64(mask) == b & u64(mask)
  } by bits
}
