// Places the blocks of a bulk zone, each at the lowest address where it fits.
//
// All that it keeps is a bit for each line, and a tree that leads to the first row with enough
// room. That's small, which matters because it passes through the same cache as the hot blocks.

import ../layout/shape { Width }
import ./grid { Grid, Spot }
import ./runs

pub type BulkPool {
  pub readonly grid: Grid,
  words_per_row: Size,
  // A bit is 1 if its line is in the region and free.
  free: List<u64>,
  // Node 1 is the root, node n has children 2n and 2n + 1, and row r is node `first_leaf + r`. Each
  // holds the longest run of free lines in the rows below it.
  longest: List<u32>,
  first_leaf: Size,
}

pub fn BulkPool.new(grid: Grid) -> BulkPool {
  words_per_row = grid.width.ceil_div(64)
  first_leaf = 1 << max(grid.rows - 1, 0).bit_width()
  var free = List.filled(grid.rows * words_per_row, u64(0))
  var longest = List.filled(2 * first_leaf, u32(0))

  for row in 0..grid.rows {
    (from, to) = grid.columns_in(row)
    if from >= to { continue }
    runs.flip(edit free[row * words_per_row..(row + 1) * words_per_row], from, to)
    longest[first_leaf + row] = u32(to - from)
  }

  for node in reverse 1..first_leaf {
    longest[node] = max(longest[2 * node], longest[2 * node + 1])
  }

  BulkPool { grid, words_per_row, free, longest, first_leaf }
}

// Returns none if no row has that many free lines together.
pub fn BulkPool.allocate(edit self, lines: Width) -> Spot? {
  if @longest[1] < lines { return none }
  var node = 1
  while node < @first_leaf { node = 2 * node + Int(@longest[2 * node] < lines) }

  row = node - @first_leaf
  edit bits = @free[row * @words_per_row..(row + 1) * @words_per_row]
  column = runs.find(bits, lines) else panic("the tree only leads to a row that has room")
  cuts_longest = runs.end_of_run(bits, column) - column == @longest[node]
  runs.flip(edit bits, column, column + lines)
  if cuts_longest { set_leaf(edit @longest, node, u32(runs.longest(bits))) }
  Spot { row, column }
}

// Returns false, and changes nothing, unless all of those lines are in use.
pub fn BulkPool.release(edit self, spot: Spot, lines: Width) -> Bool {
  if not @grid.contains(spot, lines) { return false }
  edit bits = @free[spot.row * @words_per_row..(spot.row + 1) * @words_per_row]
  end = spot.column + lines
  if not runs.are_zeros(bits, spot.column, end) { return false }

  runs.flip(edit bits, spot.column, end)
  merged = runs.end_of_run(bits, end) - runs.start_of_run(bits, spot.column)
  leaf = @first_leaf + spot.row
  if merged > @longest[leaf] { set_leaf(edit @longest, leaf, u32(merged)) }
  true
}

// Sets a leaf, and updates its ancestors up to the first that doesn't change.
fn set_leaf(edit tree: [u32], leaf: Size, value: u32) {
  var node = leaf, longest = value
  while node >= 1 and tree[node] != longest {
    tree[node] = longest
    longest = max(longest, tree[node ^ 1])
    node /= 2
  }
}
