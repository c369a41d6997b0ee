// A list of numbers that can find the first that's large enough, by comparing 16 at a time.

part proofs/max_tree

import masks

const fan_out = 16

pub type MaxTree {
  pub readonly size: Size,
  // The first 16 nodes are the top level, and node n has the 16 children from `16 * (n + 1)` on.
  // Each holds the largest number below it.
  nodes: List<u32>,
  first_leaf: Size,
}
  claim starts_level(@first_leaf) and @first_leaf % fan_out == 0 and @nodes.size % fan_out == 0
  claim @first_leaf + max(@size, 1) <= @nodes.size <= first_child(@first_leaf)
  claim every node in @first_leaf + @size..@nodes.size { @nodes[node] == 0 }
  claim every node in 0..@first_leaf { @nodes[node] == largest_child(@nodes, node) }

// All of its numbers start as 0.
pub fn MaxTree.new(size: Size) -> MaxTree {
  claim result.size == size and every at in 0..size { result.get(at) == 0 }

  var first_leaf = 0, capacity = fan_out
  while capacity < size {
    invariant first_leaf >= 0 and first_leaf % fan_out == 0 and starts_level(first_leaf)

    first_leaf += capacity
    capacity *= fan_out
  }

  nodes = List.filled(first_leaf + max(size, 1).round_up(fan_out), u32(0))
  MaxTree { size, nodes, first_leaf }
}

pub spec fn MaxTree.get(self, at: Size) -> u32 {
  require at < @size

  @nodes[@first_leaf + at]
}

pub fn MaxTree.is_zero(self, at: Size) -> Bool {
  proved require at < @size

  @nodes[@first_leaf + at] == 0
}

// Returns the position of the first number that's at least `least`.
pub inline fn MaxTree.find(self, least: u32) -> Size? {
  proved require least > 0
  claim never panics
  claim terminates
  claim if result is some(at) { at < @size and @get(at) >= least }
  claim every at in 0..(result else @size) { @get(at) < least }

  var first: Size = 0
  spec var level = 0
  loop {
    invariant starts_level(level) and level <= @first_leaf and level <= first < first_child(level)
    invariant first % fan_out == 0 and first + fan_out <= @nodes.size
    invariant first == 0 or largest_of(@nodes, first) >= least

    // Nothing to the left on this level is large enough, which is why the leaf is the first.
    invariant every node in level..first { @nodes[node] < least }
    decreases @nodes.size - first

    siblings = @nodes[first..first + fan_out]
    large_enough = masks.bitmask_x16(k => siblings[k] >= least)
    if large_enough == 0 {
      proof all_are_below(self, least, @nodes.size)
      return none
    }

    node = first + large_enough.trailing_zeros()
    prove @nodes[node] >= least and every k in first..node { @nodes[k] < least }
    proof levels_are_apart(level, @first_leaf)
    if first >= @first_leaf { return node - @first_leaf }
    first = (node + 1) * fan_out
    prove every child in first_child(level)..first { @nodes[child] < least } by {
      parent_is_no_less(self, child)
    }

    spec level = first_child(level)
  }
}

// Makes a number at least `value`. This is quicker than `set`.
pub inline fn MaxTree.raise(edit self, at: Size, value: u32) {
  proved require at < @size
  claim never panics
  claim terminates
  claim @size == old @size and @get(at) == max((old self).get(at), value)
  claim every other in 0..@size { other == at or @get(other) == (old self).get(other) }

  var node: Size = @first_leaf + at
  loop {
    invariant node == @first_leaf + at or node < @first_leaf

    // Only the first pass changes a leaf. The prover works that out here, but not in a program that
    // adds the package.
    invariant every leaf in @first_leaf..@nodes.size {
      @nodes[leaf]
        == if leaf == @first_leaf + at and node != leaf {
          max((old @nodes)[leaf], value)
        } else {
          (old @nodes)[leaf]
        }
    }

    invariant every other in 0..@first_leaf {
      other == node or @nodes[other] == largest_child(@nodes, other)
    }

    invariant node >= @first_leaf or max(@nodes[node], value) == largest_child(@nodes, node)
    decreases node

    spec before = @nodes
    @nodes[node] = max(@nodes[node], value)
    proof one_node_changes(before, @nodes, node)
    if node < fan_out { return }
    node = node / fan_out - 1
  }
}

// It always goes to the top, since where it could stop is hard to predict.
pub inline fn MaxTree.set(edit self, at: Size, value: u32) {
  proved require at < @size
  claim never panics
  claim terminates
  claim @size == old @size and @get(at) == value
  claim every other in 0..@size { other == at or @get(other) == (old self).get(other) }

  var node: Size = @first_leaf + at, largest = value
  while node >= fan_out {
    invariant if node >= @first_leaf {
      node == @first_leaf + at and largest == value
    } else {
      largest == largest_child(@nodes, node)
    }

    // As in `raise`, a program that adds the package has to be told which leaf changes.
    invariant every leaf in @first_leaf..@nodes.size {
      @nodes[leaf]
        == if leaf == @first_leaf + at and node != leaf { value } else { (old @nodes)[leaf] }
    }

    invariant every other in 0..@first_leaf {
      other == node or @nodes[other] == largest_child(@nodes, other)
    }

    decreases node

    // The siblings are read first, since a vector that has just had a lane stored is slow to load.
    others = largest_other(@nodes[node / fan_out * fan_out..][..fan_out], node % fan_out)
    @nodes[node] = largest
    (node, largest) = (node / fan_out - 1, max(largest, others))
  }

  @nodes[node] = largest
}

inline fn largest_other(siblings: [u32], skipped: Size) -> u32 {
  require siblings.size == fan_out, skipped < fan_out
  claim every k in 0..fan_out { k == skipped or siblings[k] <= result }
  claim result == 0 or any k in 0..fan_out { k != skipped and siblings[k] == result }

  var row = [u32(0); fan_out], others: u32 = 0
  for k in 0..fan_out { row[k] = siblings[k] }
  for k in 0..fan_out {
    row[k] = if u32(k) == u32(skipped) { 0 } else { row[k] }
  }

  for k in 0..fan_out { others = max(others, row[k]) }
  others
}

spec fn first_child(node: Int) -> Int { (node + 1) * fan_out }

spec fn starts_level(node: Int) -> Bool {
  node == 0 or (node > 0 and node % fan_out == 0 and starts_level(node / fan_out - 1))
}

// The last level may be cut short, so a node that's near its end may have no children.
spec fn largest_child(nodes: [u32], node: Int) -> Int { largest_of(nodes, first_child(node)) }

spec fn largest_of(nodes: [u32], first: Int) -> Int {
  opaque

  claim if 0 <= first <= nodes.size - fan_out {
    (every k in first..first + fan_out { nodes[k] <= result })
      and any k in first..first + fan_out { nodes[k] == result }
  } else {
    result == 0
  }

  if 0 <= first <= nodes.size - fan_out { nodes[first..first + fan_out].max() else 0 } else { 0 }
}
