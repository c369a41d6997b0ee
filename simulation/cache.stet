// A direct-mapped cache that loads up to 8 neighboring lines at once.

import ../layout/shape { Width }

pub const lanes = 8

pub type Count = Int where 1 <= it <= lanes

// Each set holds the tag of one line, or 0 if it's empty. There's a spare vector after the last.
pub type Cache { tags: List<u32> }

pub fn Cache.new(sets: Width) -> Cache { Cache { tags: List.filled(sets + lanes, u32(0)) } }

// Brings in `count` lines, whose sets and tags count up from these, and returns how many missed.
// They can't pass the last set.
pub inline fn Cache.load(edit self, set: Size, tag: u32, count: Count) -> Int {
  edit tags = @tags[set..set + lanes]
  var before = [u32(0); lanes], after = [u32(0); lanes], misses: u8 = 0
  for k in 0..lanes { before[k] = tags[k] }

  // Only a lane past the last line can wrap, and that one isn't used.
  for k in 0..lanes {
    after[k] = if u32(k) < u32(count) { tag +% u32(k) } else { before[k] }
  }

  for k in 0..lanes {
    misses |= if after[k] != before[k] { u8(1) << k } else { 0 }
  }

  for k in 0..lanes { tags[k] = after[k] }
  misses.count_ones()
}
