// What a run of accesses does to a history, and how a mask counts its misses.

part of history

pub proof fn run_has_accesses(history: [Access], first: Access, count: Int) {
  require count >= 0

  spec after = with_run(history, first, count)
  claim every at in 0..after.size {
    after[at] == if at < history.size { history[at] } else { first.after(at - history.size) }
  }

  claim every group: Int {
    accesses(after, group)
      == accesses(history, group) + if group == first.group { count } else { 0 }
  }

  claim every line: Int {
    was_used(after, line) == (was_used(history, line) or first.line <= line < first.line + count)
  }

  decreases count

  if count > 0 { run_has_accesses(history, first, count - 1) }
}

pub proof fn run_is_held(
  history: [Access],
  first: Access,
  count: Int,
  placement: Placement,
  set: Int,
) {
  spec offset = set - first.set(placement)
  claim held(with_run(history, first, count), placement, set)
    == if 0 <= offset < count { first.line + offset } else { held(history, placement, set) }

  decreases max(count, 0)

  if count > 0 { run_is_held(history, first, count - 1, placement, set) }
}

proof fn held_line_was_used(history: [Access], placement: Placement, set: Int) {
  claim held(history, placement, set) == -1 or was_used(history, held(history, placement, set))
  decreases history.size

  if history.size > 0 {
    held_line_was_used(history[..history.size - 1], placement, set)
  }
}

// A run's lines are in different sets, so they can all be looked up before any is brought in.
pub proof fn run_has_conflicts(
  history: [Access],
  first: Access,
  count: Int,
  placement: Placement,
  group: Int,
) {
  require count >= 0, 0 <= first.line, first.line + count <= 1 << 32
  claim conflicts(with_run(history, first, count), placement, group)
    == conflicts(history, placement, group)
      + if group == first.group {
        misses(history, first, count, placement) - first_uses(history, first, count)
      } else {
        0
      }

  decreases count

  if count > 0 {
    run_has_conflicts(history, first, count - 1, placement, group)
    run_has_accesses(history, first, count - 1)
    run_is_held(history, first, count - 1, placement, first.set(placement) + count - 1)
    held_line_was_used(history, placement, first.set(placement) + count - 1)
  }
}

// A mask has as many 1s as there are numbers that pass the test which it was made by.
pub proof fn ones_are_counted(mask: u16, count: Int, passes: fn(Int) -> Bool) {
  require 0 <= count <= 16, every k in 0..count { has_bit(mask, k) == passes(k) }
  claim (u32(mask) & ((u32(1) <<% count) -% 1)).count_ones() == range_list(0, count).count(passes)
  decreases count

  if count > 0 {
    ones_are_counted(mask, count - 1, passes)
    one_more_bit(mask, count - 1)
  }
}

proof fn one_more_bit(mask: u16, k: Int) {
  require 0 <= k < 16
  claim (u32(mask) & ((u32(1) <<% (k + 1)) -% 1)).count_ones()
    == (u32(mask) & ((u32(1) <<% k) -% 1)).count_ones() + Int(has_bit(mask, k)) by bits
}
