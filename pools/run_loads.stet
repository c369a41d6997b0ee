// Keeps the load of every short run of columns, so that finding the lightest takes one pass.

part proofs/run_loads

import ../layout/shape { Width }
import ./grid { Column, Grid }
import ./short_runs {
  Short, Stride, around, around_start, differ_in_vectors, entry_of, lanes, max_short, overlap,
  reach, slot, stride_for,
}

// The key of a run that passes the zone's last column has this bit, so it's never the least.
const no_run: u32 = 1 << 31

type ColumnBits = Int where 0 <= it <= 24

pub type RunLoads {
  pub readonly width: Width,
  stride: Stride,
  column_bits: ColumnBits,
  // A run's key has its load above its first column, so the least key is the first lightest run.
  keys: List<u32>,
}
  claim @stride == stride_for(@width) and @column_bits == (@width - 1).bit_width()
  claim @keys.size == max_short * @stride + lanes

// Every load has to be less than this, to fit in a key. It goes by `column_bits` and not the width,
// since a `proved require` mustn't reach ordinary code such as `bit_width`.
pub spec fn RunLoads.limit(self) -> Int { Int(no_run) >> @column_bits }

// The load that's kept for the run of `length` columns at `first`.
pub spec fn RunLoads.load(self, first: Int, length: Int) -> Int {
  load_in(@keys.get(slot(@stride, 0, first, length)) else 0, @column_bits)
}

// Whether each key names its own run, as it does once the keys have been reset.
pub spec fn RunLoads.is_ready(self) -> Bool {
  every length in 1..max_short + 1 {
    every first in 0..@stride - lanes {
      tag_in(@keys.get(slot(@stride, 0, first, length)) else 0, @column_bits)
        == tag_of(@width, first, length)
    }
  }
}

// Whether the run at `a` is lighter than the one at `b`, or as light and no later.
pub spec fn RunLoads.prefers(self, a: Int, b: Int, length: Int) -> Bool {
  @load(a, length) < @load(b, length) or (@load(a, length) == @load(b, length) and a <= b)
}

// Returns whether every load that the grid can have fits in a key.
pub fn has_keys_for(grid: Grid) -> Bool {
  claim every loads: RunLoads {
    if loads.width == grid.width { result == (grid.rows * max_short < loads.limit()) }
  }

  grid.rows * max_short < Int(no_run) >> (grid.width - 1).bit_width()
}

// It has to be reset before it's used.
pub fn RunLoads.new(width: Width) -> RunLoads {
  claim result.width == width

  stride = stride_for(width)
  keys = List.filled(max_short * stride + lanes, u32(0))
  RunLoads { width, stride, column_bits: (width - 1).bit_width(), keys }
}

// Item c of `load_before` is the total load of the columns before c.
pub fn RunLoads.reset(edit self, load_before: [u32]) {
  proved require load_before.size == @width + 1
  proved require every length in 1..max_short + 1 {
    every first in 0..@width { 0 <= load_between(load_before, first, length) < @limit() }
  }

  claim never panics
  claim @width == old @width and @is_ready()
  claim every length in 1..max_short + 1 {
    every first in 0..@width {
      @load(first, length) == load_between(load_before, first, length)
    }
  }

  (width, stride, bits) = (@width, @stride, @column_bits)
  @keys.fill(no_run)
  for lines in 1..max_short + 1 {
    for column in 0..width {
      invariant every length in 1..max_short + 1 {
        every first in 0..stride - lanes {
          is_key(
            @keys[slot(stride, 0, first, length)],
            bits,
            tag_of(width, first, length),
            load_between(load_before, first, length),
            (length < lines or length == lines and first < column) and first < width,
          )
        }
      }

      // A run that passes the end needs its load too, or freeing a block would borrow `no_run`.
      prove 0 <= load_between(load_before, column, lines) < @limit()
      load = load_before[min(column + lines, width)] - load_before[column]
      tag = if column + lines <= width { u32(column) } else { no_run }
      proof makes_key(load, tag, bits)
      proof slots_differ(stride, column, lines)
      @keys[entry_of(stride, column, lines)] = (load << bits) | tag
    }
  }

  proof makes_key(0, no_run, bits)
}

// Works out the totals that `reset` takes, for a zone of at least 8 columns. Each is the total of 8
// columns earlier, plus the load of the run between them.
pub simd fn RunLoads.total_up(self, edit load_before: [u32]) {
  proved require @is_ready() and @width >= max_short and load_before.size == @width + 1
  claim never panics
  claim terminates
  claim every column in 0..@width + 1 { load_before[column] == @total(column) % (1 << 32) }

  var totals = [u32(0); max_short], at: Size = 0
  for lines in 1..max_short {
    proof whole_run(self, 0, lines)
    totals[lines] = @strip(lines)[0] >> @column_bits
  }

  // With a guard on `keys` inside it, this loop would run a lane at a time for some widths.
  keys = @strip(max_short)[..load_before.size / max_short * max_short]
  while at + max_short <= keys.size {
    invariant at % max_short == 0 and at <= keys.size
    invariant every column in 0..at { load_before[column] == @total(column) % (1 << 32) }
    invariant every k in 0..max_short { at + k > @width or totals[k] == @total(at + k) % (1 << 32) }

    for k in 0..max_short { load_before[at + k] = totals[k] }
    for k in 0..max_short { totals[k] +%= keys[at + k] >> @column_bits }
    at += max_short
  }

  for column in at..load_before.size { load_before[column] = totals[column - at] }
}

// The total load of the columns before this one, going by the keys.
pub spec fn RunLoads.total(self, column: Int) -> Int {
  claim result >= 0
  decreases max(column, 0)

  if column <= 0 { return 0 }
  if column < max_short {
    @load(0, column)
  } else {
    @total(column - max_short) + @load(column - max_short, max_short)
  }
}

pub spec fn load_between(load_before: [u32], first: Int, length: Int) -> Int {
  Int(load_before.get(min(first + length, load_before.size - 1)) else 0)
    - Int(load_before.get(first) else 0)
}

// For each length of block, each strip and each lane, this has how many columns that run shares
// with the block. Lane k is the run that starts `reach - k` columns before the block.
const overlaps: List<u32> = List.filled_by(max_short * max_short * lanes, at => {
  (block, run) = (at / lanes / max_short + 1, at / lanes % max_short + 1)
  first = at % lanes - reach
  u32(max(min(first + run, block) - max(first, 0), 0))
})

pub inline fn RunLoads.add(edit self, column: Column, lines: Short) {
  proved require @is_ready() and column + lines <= @width
  proved require every length in 1..max_short + 1 {
    every first in 0..@width {
      @load(first, length) + overlap(first, length, column, lines) < @limit()
    }
  }

  claim never panics
  claim @width == old @width and @is_ready()
  claim every length in 1..max_short + 1 {
    every first in 0..@width {
      @load(first, length) == (old self).load(first, length) + overlap(first, length, column, lines)
    }
  }

  change(edit around(edit @keys, @stride, column), @stride, @column_bits, lines, is_added: true)
  proof keys_change(old self, self, column, lines, true)
}

pub inline fn RunLoads.remove(edit self, column: Column, lines: Short) {
  proved require @is_ready() and column + lines <= @width
  proved require every length in 1..max_short + 1 {
    every first in 0..@width {
      @load(first, length) >= overlap(first, length, column, lines)
    }
  }

  claim never panics
  claim @width == old @width and @is_ready()
  claim every length in 1..max_short + 1 {
    every first in 0..@width {
      @load(first, length) == (old self).load(first, length) - overlap(first, length, column, lines)
    }
  }

  change(edit around(edit @keys, @stride, column), @stride, @column_bits, lines, is_added: false)
  proof keys_change(old self, self, column, lines, false)
}

// Changes the keys around a block.
inline fn change(
  edit keys: [u32],
  stride: Stride,
  column_bits: ColumnBits,
  lines: Short,
  is_added: Bool,
) {
  proved require keys.size == reach * stride + lanes
  claim never panics
  claim differ_in_vectors(old keys, keys, stride, 0)
  claim every s in 0..max_short {
    every j in 0..lanes {
      keys[s * stride + j] == changed(
        (old keys)[s * stride + j],
        column_bits,
        overlap(j, s + 1, reach, lines),
        is_added,
      )
    }
  }

  shifts = [u32(column_bits); lanes]
  loads = overlaps[(lines - 1) * max_short * lanes..][..max_short * lanes]
  for strip in 0..max_short {
    for k in 0..lanes {
      prove loads[strip * lanes + k] == overlap(k, strip + 1, reach, lines)
      (at, load) = (strip * stride + k, loads[strip * lanes + k] <<% (shifts[k] & 31))
      keys[at] = if is_added { keys[at] +% load } else { keys[at] -% load }
    }

    proof short_runs.vector_of(stride, strip)
  }
}

inline fn RunLoads.strip(self, lines: Short) -> [u32] {
  claim never panics
  claim result.size == @stride - lanes
  claim every first in 0..result.size { result[first] == @keys[slot(@stride, 0, first, lines)] }

  @keys[entry_of(@stride, 0, lines)..][..@stride - lanes]
}

// Returns the first column of the least loaded run, whether or not it has room.
pub inline fn RunLoads.lightest(self, lines: Short) -> Column {
  proved require @is_ready() and lines <= @width
  claim never panics
  claim terminates
  claim result + lines <= @width
    and every first in 0..@width - lines + 1 { @prefers(result, first, lines) }

  keys = @strip(lines)
  key = least_key(keys.size, at => keys[at])
  proof keys_are_in_order(self, keys, lines, key)
  @column_of(key)
}

// The same, among the runs whose item in `room` isn't 0.
pub inline fn RunLoads.lightest_among(self, lines: Short, room: [u32]) -> Column? {
  proved require @is_ready() and room.size >= @stride - lanes
  claim never panics
  claim terminates
  claim if result is some(column) { column + lines <= @width and room[column] != 0 }
  claim every first in 0..@width - lines + 1 {
    room[first] == 0 or (result is some(column) and @prefers(column, first, lines))
  }

  keys = @strip(lines)
  flags = room[..keys.size]
  key = least_key(keys.size, at => if flags[at] == 0 { no_run } else { keys[at] })
  proof keys_are_in_order(self, keys, lines, key)
  if key < no_run { @column_of(key) } else { none }
}

// Returns whether the run at `a` is less loaded than the one at `b`.
pub inline fn RunLoads.is_lighter(self, a: Column, b: Column, lines: Short) -> Bool {
  proved require @is_ready() and a + lines <= @width and b + lines <= @width
  claim never panics
  claim result == (@load(a, lines) < @load(b, lines))

  proof whole_run(self, a, lines)
  keys = @strip(lines)
  (keys[a] >> @column_bits) < (keys[b] >> @column_bits)
}

inline fn RunLoads.column_of(self, key: u32) -> Column { Int(key & ((u32(1) << @column_bits) - 1)) }

inline fn least_key(count: Size, key_at: fn(Size) -> u32) -> u32 {
  proved require count % lanes == 0
  claim result <= no_run and every at in 0..count { result <= key_at(at) }
  claim result == no_run or any at in 0..count { result == key_at(at) }

  var least = [no_run; lanes], at: Size = 0
  while at + lanes <= count {
    invariant at % lanes == 0 and at <= count

    // Each lane has the least of the keys that it has seen.
    invariant every seen in 0..at { least[seen % lanes] <= key_at(seen) }

    // It's one of them, unless all were `no_run`.
    invariant every k in 0..lanes {
      least[k] == no_run or any seen in 0..at { least[k] == key_at(seen) }
    }

    for k in 0..lanes { least[k] = min(least[k], key_at(at + k)) }
    at += lanes
  }

  var key = no_run
  for k in 0..lanes { key = min(key, least[k]) }
  key
}
