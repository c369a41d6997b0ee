// Keeps the load of every short run of columns, so that finding the lightest takes one pass.

import ../layout/shape { Width }
import ./grid { Column, Grid }
import ./short_runs { Short, Stride, around, entry_of, lanes, max_short, reach, stride_for }

// The key of a run that passes the zone's last column has this bit, so it's never the least.
const no_run: u32 = 1 << 31

type ColumnBits = Int where 0 <= it <= 24

pub type RunLoads {
  stride: Stride,
  column_bits: ColumnBits,
  // A run's key has its load above its first column, so the least key is the first lightest run.
  keys: List<u32>,
}

// Returns whether every load that the grid can have fits in a key.
pub fn has_keys_for(grid: Grid) -> Bool {
  grid.rows * max_short < Int(no_run) >> (grid.width - 1).bit_width()
}

// It has to be reset before it's used.
pub fn RunLoads.new(width: Width) -> RunLoads {
  stride = stride_for(width)
  keys = List.filled(max_short * stride + lanes, u32(0))
  RunLoads { stride, column_bits: (width - 1).bit_width(), keys }
}

// Item c of `load_before` is the total load of the columns before c.
pub fn RunLoads.reset(edit self, load_before: [u32]) {
  width = load_before.size - 1
  @keys.fill(no_run)
  for lines in 1..=max_short {
    for column in 0..width {
      // A run that passes the end needs its load too, or freeing a block would borrow `no_run`.
      load = load_before[min(column + lines, width)] - load_before[column]
      tag = if column + lines <= width { u32(column) } else { no_run }
      @keys[entry_of(@stride, column, lines)] = (load << @column_bits) | tag
    }
  }
}

// Works out the totals that `reset` takes, for a zone of at least 8 columns. Each is the total of 8
// columns earlier, plus the load of the run between them.
pub simd fn RunLoads.total_up(self, edit load_before: [u32]) {
  var totals = [u32(0); max_short], at: Size = 0
  for lines in 1..max_short { totals[lines] = @strip(lines)[0] >> @column_bits }

  // With a guard on `keys` inside it, this loop would run a lane at a time for some widths.
  keys = @strip(max_short)[..load_before.size / max_short * max_short]
  while at + max_short <= keys.size {
    for k in 0..max_short { load_before[at + k] = totals[k] }
    for k in 0..max_short { totals[k] +%= keys[at + k] >> @column_bits }
    at += max_short
  }

  for column in at..load_before.size { load_before[column] = totals[column - at] }
}

// For each length of block, each strip and each lane, this has how many columns that run shares
// with the block. Lane k is the run that starts `reach - k` columns before the block.
const overlaps: List<u32> = List.filled_by(max_short * max_short * lanes, at => {
  (block, run) = (at / lanes / max_short + 1, at / lanes % max_short + 1)
  first = at % lanes - reach
  u32(max(min(first + run, block) - max(first, 0), 0))
})

pub inline fn RunLoads.add(edit self, column: Column, lines: Short) {
  @change(column, lines, (key, load) => key +% load)
}

pub inline fn RunLoads.remove(edit self, column: Column, lines: Short) {
  @change(column, lines, (key, load) => key -% load)
}

inline fn RunLoads.change(edit self, column: Column, lines: Short, changed: fn(u32, u32) -> u32) {
  (stride, shifts) = (@stride, [u32(@column_bits); lanes])
  loads = overlaps[(lines - 1) * max_short * lanes..][..max_short * lanes]
  edit keys = around(edit @keys, stride, column)
  for strip in 0..max_short {
    for k in 0..lanes {
      at = strip * stride + k
      keys[at] = changed(keys[at], loads[strip * lanes + k] <<% (shifts[k] & 31))
    }
  }
}

inline fn RunLoads.strip(self, lines: Short) -> [u32] {
  @keys[entry_of(@stride, 0, lines)..][..@stride - lanes]
}

// Returns the first column of the least loaded run, whether or not it has room.
pub inline fn RunLoads.lightest(self, lines: Short) -> Column {
  keys = @strip(lines)
  @column_of(least_key(keys.size, at => keys[at]))
}

// The same, among the runs whose item in `room` isn't 0.
pub inline fn RunLoads.lightest_among(self, lines: Short, room: [u32]) -> Column? {
  keys = @strip(lines)
  flags = room[..keys.size]
  key = least_key(keys.size, at => if flags[at] == 0 { no_run } else { keys[at] })
  if key < no_run { @column_of(key) } else { none }
}

inline fn RunLoads.column_of(self, key: u32) -> Column { Int(key & ((u32(1) << @column_bits) - 1)) }

// `count` is a multiple of `lanes`.
inline fn least_key(count: Size, key_at: fn(Size) -> u32) -> u32 {
  var least = [no_run; lanes], at: Size = 0
  while at + lanes <= count {
    for k in 0..lanes { least[k] = min(least[k], key_at(at + k)) }
    at += lanes
  }

  var key = no_run
  for k in 0..lanes { key = min(key, least[k]) }
  key
}
