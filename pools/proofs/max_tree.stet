// How the tree's levels lie, and what a node says about those below it.

part of max_tree

proof fn one_node_changes(before: [u32], after: [u32], node: Int) {
  require 0 <= node < before.size, before.size == after.size, before.size % fan_out == 0
  require every k in 0..before.size { k == node or before[k] == after[k] }
  claim every other in 0..before.size {
    other == node / fan_out - 1 or largest_child(after, other) == largest_child(before, other)
  }

  claim if node >= fan_out and after[node] >= before[node] {
    largest_child(after, node / fan_out - 1)
      == max(largest_child(before, node / fan_out - 1), after[node])
  }
}

proof fn levels_are_apart(upper: Int, lower: Int) {
  require starts_level(upper), starts_level(lower)
  claim if upper < lower { first_child(upper) <= lower }
  decreases max(upper, 0)

  if upper > 0 and lower > 0 { levels_are_apart(upper / fan_out - 1, lower / fan_out - 1) }
}

proof fn parent_is_no_less(tree: MaxTree, node: Int) {
  require fan_out <= node < tree.nodes.size
  claim tree.nodes[node] <= tree.nodes[node / fan_out - 1]
}

proof fn all_are_below(tree: MaxTree, least: Int, count: Int) {
  require 0 <= count <= tree.nodes.size, every node in 0..fan_out { tree.nodes[node] < least }
  claim every node in 0..count { tree.nodes[node] < least }
  decreases count

  if count > fan_out {
    all_are_below(tree, least, count - 1)
    parent_is_no_less(tree, count - 1)
  }
}
