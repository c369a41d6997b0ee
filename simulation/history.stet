// What a direct-mapped cache does, as a function of the lines that it has been asked for. The
// simulation is proved against this, and none of it is built.

part proofs/history

pub type Placement = colored | plain

// One access to one line. Both placements know the line by the same number.
pub spec data Access { group: Int, line: Int, colored_set: Int, plain_set: Int }

pub spec fn Access.set(self, placement: Placement) -> Int {
  match placement {
    :colored => @colored_set
    :plain => @plain_set
  }
}

// A set holds the line that was last asked for in it, or -1 if there's been none.
pub spec fn held(history: [Access], placement: Placement, set: Int) -> Int {
  opaque

  last = history.last() else return -1
  if last.set(placement) == set {
    last.line
  } else {
    held(history[..history.size - 1], placement, set)
  }
}

pub spec fn was_used(history: [Access], line: Int) -> Bool {
  opaque

  last = history.last() else return false
  last.line == line or was_used(history[..history.size - 1], line)
}

// A conflict is a miss on a line that has been in the cache before.
pub spec fn conflicts(history: [Access], placement: Placement, group: Int) -> Int {
  opaque

  last = history.last() else return 0
  earlier = history[..history.size - 1]
  is_conflict =
    was_used(earlier, last.line) and held(earlier, placement, last.set(placement)) != last.line
  conflicts(earlier, placement, group) + Int(last.group == group and is_conflict)
}

pub spec fn accesses(history: [Access], group: Int) -> Int {
  history.count(access => access.group == group)
}

// Adds `count` accesses to a history. Their lines and sets count up from those of `first`.
pub spec fn with_run(history: [Access], first: Access, count: Int) -> [Access] {
  opaque

  decreases max(count, 0)
  claim result.size == history.size + max(count, 0)

  if count <= 0 {
    history
  } else {
    with_run(history, first, count - 1) + [first.after(count - 1)]
  }
}

pub spec fn Access.after(self, lines: Int) -> Access {
  Access {
    group: @group,
    line: @line + lines,
    colored_set: @colored_set + lines,
    plain_set: @plain_set + lines,
  }
}

pub spec fn misses(history: [Access], first: Access, count: Int, placement: Placement) -> Int {
  range_list(0, count)
    .count(k => held(history, placement, first.set(placement) + k) != first.line + k)
}

pub spec fn first_uses(history: [Access], first: Access, count: Int) -> Int {
  range_list(0, count).count(k => not was_used(history, first.line + k))
}
