// What a direct-mapped cache does, as a function of the lines that it has been asked for. The
// simulation is proved against this, and none of it is built.

pub type Placement = colored | plain

// One access to one line. Both placements know the line by the same number.
pub spec data Access { group: Int, line: Int, colored_set: Int, plain_set: Int }

pub spec fn Access.set(self, placement: Placement) -> Int {
  match placement {
    :colored => @colored_set
    :plain => @plain_set
  }
}

// A set holds the line that was last asked for in it, or -1 if there's been none.
pub spec fn held(history: [Access], placement: Placement, set: Int) -> Int {
  opaque

  last = history.last() else return -1
  if last.set(placement) == set {
    last.line
  } else {
    held(history[..history.size - 1], placement, set)
  }
}

pub spec fn was_used(history: [Access], line: Int) -> Bool {
  opaque

  last = history.last() else return false
  last.line == line or was_used(history[..history.size - 1], line)
}

// A conflict is a miss on a line that has been in the cache before.
pub spec fn conflicts(history: [Access], placement: Placement, group: Int) -> Int {
  opaque

  last = history.last() else return 0
  earlier = history[..history.size - 1]
  is_conflict =
    was_used(earlier, last.line) and held(earlier, placement, last.set(placement)) != last.line
  conflicts(earlier, placement, group) + Int(last.group == group and is_conflict)
}

pub spec fn accesses(history: [Access], group: Int) -> Int {
  history.count(access => access.group == group)
}

// Adds `count` accesses to a history. Their lines and sets count up from those of `first`.
pub spec fn with_run(history: [Access], first: Access, count: Int) -> [Access] {
  opaque

  decreases max(count, 0)
  claim result.size == history.size + max(count, 0)

  if count <= 0 {
    history
  } else {
    with_run(history, first, count - 1) + [first.after(count - 1)]
  }
}

pub spec fn Access.after(self, lines: Int) -> Access {
  Access {
    group: @group,
    line: @line + lines,
    colored_set: @colored_set + lines,
    plain_set: @plain_set + lines,
  }
}

pub proof fn run_has_accesses(history: [Access], first: Access, count: Int) {
  require count >= 0

  spec after = with_run(history, first, count)
  claim every at in 0..after.size {
    after[at] == if at < history.size { history[at] } else { first.after(at - history.size) }
  }

  claim every group: Int {
    accesses(after, group)
      == accesses(history, group) + if group == first.group { count } else { 0 }
  }

  claim every line: Int {
    was_used(after, line) == (was_used(history, line) or first.line <= line < first.line + count)
  }

  decreases count

  if count > 0 { run_has_accesses(history, first, count - 1) }
}

pub proof fn run_is_held(
  history: [Access],
  first: Access,
  count: Int,
  placement: Placement,
  set: Int,
) {
  spec offset = set - first.set(placement)
  claim held(with_run(history, first, count), placement, set)
    == if 0 <= offset < count { first.line + offset } else { held(history, placement, set) }

  decreases max(count, 0)

  if count > 0 { run_is_held(history, first, count - 1, placement, set) }
}

proof fn held_line_was_used(history: [Access], placement: Placement, set: Int) {
  claim held(history, placement, set) == -1 or was_used(history, held(history, placement, set))
  decreases history.size

  if history.size > 0 {
    held_line_was_used(history[..history.size - 1], placement, set)
  }
}

pub spec fn misses(history: [Access], first: Access, count: Int, placement: Placement) -> Int {
  range_list(0, count)
    .count(k => held(history, placement, first.set(placement) + k) != first.line + k)
}

pub spec fn first_uses(history: [Access], first: Access, count: Int) -> Int {
  range_list(0, count).count(k => not was_used(history, first.line + k))
}

// A run's lines are in different sets, so they can all be looked up before any is brought in.
pub proof fn run_has_conflicts(
  history: [Access],
  first: Access,
  count: Int,
  placement: Placement,
  group: Int,
) {
  require count >= 0, 0 <= first.line, first.line + count <= 1 << 32
  claim conflicts(with_run(history, first, count), placement, group)
    == conflicts(history, placement, group)
      + if group == first.group {
        misses(history, first, count, placement) - first_uses(history, first, count)
      } else {
        0
      }

  decreases count

  if count > 0 {
    run_has_conflicts(history, first, count - 1, placement, group)
    run_has_accesses(history, first, count - 1)
    run_is_held(history, first, count - 1, placement, first.set(placement) + count - 1)
    held_line_was_used(history, placement, first.set(placement) + count - 1)
  }
}

// A mask has as many 1s as there are numbers that pass the test which it was made by.
pub proof fn ones_are_counted(mask: u16, count: Int, passes: fn(Int) -> Bool) {
  require 0 <= count <= 16, every k in 0..count { has_bit(mask, k) == passes(k) }
  claim (u32(mask) & ((u32(1) <<% count) -% 1)).count_ones() == range_list(0, count).count(passes)
  decreases count

  if count > 0 {
    ones_are_counted(mask, count - 1, passes)
    one_more_bit(mask, count - 1)
  }
}

proof fn one_more_bit(mask: u16, k: Int) {
  require 0 <= k < 16
  claim (u32(mask) & ((u32(1) <<% (k + 1)) -% 1)).count_ones()
    == (u32(mask) & ((u32(1) <<% k) -% 1)).count_ones() + Int(has_bit(mask, k)) by bits
}
