// How the simulation's caches and bits follow its history, when it takes up to 8 lines at once.

part of conflicts

spec fn is_marked(bits: [u8], at: Int) -> Bool {
  opaque

  at >= 0 and has_bit(bits.get(at / 8) else 0, at % 8)
}

// A line's tag is its number plus 1.
spec fn has_tags(cache: Cache, so_far: [Access], placement: Placement) -> Bool {
  every set in 0..cache.tags.size { cache.tags[set] == held(so_far, placement, set) + 1 }
}

spec fn has_marks(touched: [u8], so_far: [Access]) -> Bool {
  every line in 0..touched.size * 8 { is_marked(touched, line) == was_used(so_far, line) }
}

spec fn has_state(colored: Cache, plain: Cache, touched: [u8], so_far: [Access]) -> Bool {
  has_tags(colored, so_far, :colored)
    and has_tags(plain, so_far, :plain)
    and has_marks(touched, so_far)
}

proof fn pair_has_marks(bits: [u8], byte: Int) {
  require 0 <= byte <= bits.size - 2
  claim every at in byte * 8..byte * 8 + 16 {
    is_marked(bits, at) == has_bit(bits.load_le16(byte), at - byte * 8)
  } by {
    pair_has_bits(bits[byte], bits[byte + 1], bits.load_le16(byte), at - byte * 8)
  }
}

proof fn pair_has_bits(low: u8, high: u8, pair: u16, k: Int) {
  require pair == low + 256 * Int(high), 0 <= k < 16
  claim has_bit(pair, k) == if k < 8 { has_bit(low, k) } else { has_bit(high, k - 8) } by bits
}

proof fn marks_run(before: u16, shift: Int, count: Count) {
  require 0 <= shift < 8

  spec wanted = ((u16(1) <<% count) -% 1) <<% shift
  spec fresh = ~before >> shift
  claim every k in 0..16 {
    has_bit(before | wanted, k) == (has_bit(before, k) or shift <= k < shift + count)
  } by bits

  claim every k in 0..8 { has_bit(fresh, k) == not has_bit(before, shift + k) } by bits
  claim (wanted & ~before).count_ones()
    == (u32(fresh) & ((u32(1) <<% count) -% 1)).count_ones() by bits
}

proof fn cache_follows(
  before: Cache,
  after: Cache,
  so_far: [Access],
  first: Access,
  count: Count,
  placement: Placement,
) {
  spec (set, tag) = (first.set(placement), first.line + 1)

  require has_tags(before, so_far, placement),
    after.tags.size == before.tags.size,
    0 <= set <= before.tags.size - count
  require every at in 0..after.tags.size {
    after.tags[at] == if set <= at < set + count { tag + at - set } else { before.tags[at] }
  }

  claim has_tags(after, with_run(so_far, first, count), placement)
  claim history.misses(so_far, first, count, placement)
    == range_list(0, count).count(k => (before.tags.get(set + k) else 0) != tag + k)

  prove every at in 0..after.tags.size {
    after.tags[at] == held(with_run(so_far, first, count), placement, at) + 1
  } by {
    history.run_is_held(so_far, first, count, placement, at)
  }
}

proof fn marks_follow(before: [u8], after: [u8], so_far: [Access], first: Access, count: Count) {
  require has_marks(before, so_far),
    after.size == before.size <= 1 << 48,
    0 <= first.line <= before.size * 8 - count
  require every at in 0..after.size * 8 {
    is_marked(after, at) == (is_marked(before, at) or first.line <= at < first.line + count)
  }

  claim has_marks(after, with_run(so_far, first, count))
  claim history.first_uses(so_far, first, count)
    == range_list(0, count).count(k => not is_marked(before, first.line + k))

  history.run_has_accesses(so_far, first, count)
}

proof fn run_extends(
  start: [Access],
  so_far: [Access],
  block: Placed,
  from: Size,
  line: Size,
  count: Count,
  first_plain_line: Size,
  sets: Width,
) {
  spec first = access_to(block, line, first_plain_line, sets)

  require from <= line,
    extends(start, so_far, block, from, line, first_plain_line, sets),
    first.plain_set + count <= sets

  claim extends(
    start,
    with_run(so_far, first, count),
    block,
    from,
    line + count,
    first_plain_line,
    sets,
  )
}

proof fn tallies_follow(so_far: [Access], first: Access, count: Count) {
  require 0 <= first.line, first.line + count <= 1 << 32

  spec after = with_run(so_far, first, count)
  claim every group: Int {
    accesses(after, group) == accesses(so_far, group) + if group == first.group { count } else { 0 }
  }

  claim every group: Int {
    every placement: Placement {
      conflicts(after, placement, group)
        == conflicts(so_far, placement, group)
          + if group == first.group {
            history.misses(so_far, first, count, placement)
              - history.first_uses(so_far, first, count)
          } else {
            0
          }
    }
  } by {
    history.run_has_conflicts(so_far, first, count, placement, group)
  }
}
