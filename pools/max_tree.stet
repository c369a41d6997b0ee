// A list of numbers that can find the first that's large enough, by comparing 16 at a time.

import masks

const fan_out = 16

pub type MaxTree {
  // The first 16 nodes are the top level, and node n has the 16 children from `16 * (n + 1)` on.
  // Each holds the largest number below it.
  nodes: List<u32>,
  first_leaf: Size,
}

// All of its numbers start as 0.
pub fn MaxTree.new(size: Size) -> MaxTree {
  var first_leaf = 0, capacity = fan_out
  while capacity < size {
    first_leaf += capacity
    capacity *= fan_out
  }

  MaxTree { nodes: List.filled(first_leaf + max(size, 1).round_up(fan_out), u32(0)), first_leaf }
}

pub fn MaxTree.get(self, at: Size) -> u32 { @nodes[@first_leaf + at] }

// Returns the position of the first number that's at least `least`, which isn't 0.
pub inline fn MaxTree.find(self, least: u32) -> Size? {
  var first: Size = 0
  loop {
    siblings = @nodes[first..first + fan_out]
    large_enough = masks.bitmask_x16(k => siblings[k] >= least)
    if large_enough == 0 { return none }
    node = first + large_enough.trailing_zeros()
    if first >= @first_leaf { return node - @first_leaf }
    first = (node + 1) * fan_out
  }
}

// Makes a number at least `value`. This is quicker than `set`.
pub inline fn MaxTree.raise(edit self, at: Size, value: u32) {
  var node: Size = @first_leaf + at
  loop {
    @nodes[node] = max(@nodes[node], value)
    if node < fan_out { return }
    node = node / fan_out - 1
  }
}

// It always goes to the top, since where it could stop is hard to predict.
pub inline fn MaxTree.set(edit self, at: Size, value: u32) {
  var node: Size = @first_leaf + at, largest = value
  while node >= fan_out {
    // The siblings are read first, since a vector that has just had a lane stored is slow to load.
    edit siblings = @nodes[node / fan_out * fan_out..][..fan_out]
    var row = [u32(0); fan_out], others: u32 = 0
    for k in 0..fan_out { row[k] = siblings[k] }
    for k in 0..fan_out {
      row[k] = if u32(k) == u32(node % fan_out) { 0 } else { row[k] }
    }

    for k in 0..fan_out { others = max(others, row[k]) }
    siblings[node % fan_out] = largest
    (node, largest) = (node / fan_out - 1, max(largest, others))
  }

  @nodes[node] = largest
}
