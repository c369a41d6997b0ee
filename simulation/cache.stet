// A direct-mapped cache that loads up to 8 neighboring lines at once.

part proofs/cache

import ../layout/shape { Width }
import ./history { ones_are_counted }

pub const lanes = 8

pub type Count = Int where 1 <= it <= lanes

// Each set holds the tag of one line, or 0 if it's empty. There's a spare vector after the last.
pub type Cache { pub readonly tags: List<u32> }

pub fn Cache.new(sets: Width) -> Cache {
  claim every tag in result.tags { tag == 0 }

  Cache { tags: List.filled(sets + lanes, u32(0)) }
}

// Brings in `count` lines, whose sets and tags count up from these, and returns how many missed.
// They can't pass the last set.
pub inline fn Cache.load(edit self, set: Size, tag: u32, count: Count) -> Int {
  proved require tag + count <= 1 << 32
  claim @tags.size == old @tags.size and set + lanes <= @tags.size
  claim result == range_list(0, count).count(k => ((old @tags).get(set + k) else 0) != tag + k)
  claim every at in 0..@tags.size {
    @tags[at] == if set <= at < set + count { tag + at - set } else { (old @tags)[at] }
  }

  edit tags = @tags[set..set + lanes]
  var before = [u32(0); lanes], after = [u32(0); lanes], missed: u8 = 0
  for k in 0..lanes { before[k] = tags[k] }

  // Only a lane past the last line can wrap, and that one isn't used.
  for k in 0..lanes {
    after[k] = if u32(k) < u32(count) { tag +% u32(k) } else { before[k] }
  }

  for k in 0..lanes {
    invariant every j in 0..lanes { has_bit(missed, j) == (j < k and after[j] != before[j]) }

    missed |= if after[k] != before[k] { u8(1) << k } else { 0 }
  }

  for k in 0..lanes { tags[k] = after[k] }
  proof ones_are_counted(missed, count, k => ((old @tags).get(set + k) else 0) != tag + k)
  proof has_no_more_ones(missed, count)
  missed.count_ones()
}
