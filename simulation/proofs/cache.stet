// A mask of misses has no 1s past its lines.

part of cache

proof fn has_no_more_ones(mask: u8, count: Count) {
  claim if every k in 0..lanes { k < count or not has_bit(mask, k) } {
    (u32(mask) & ((u32(1) <<% count) -% 1)).count_ones() == mask.count_ones()
  } by bits
}
