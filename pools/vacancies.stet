// Records which bands have room for each short run of columns, so that none has to be searched.

part proofs/vacancies

import ../layout/shape { Width }
import ./bands { Band, all_ones, joined, window }
import ./grid { Column }
import ./short_runs {
  Short, Stride, around, around_start, differ_in_vectors, entry_of, lanes, max_short, overlap,
  reach, slot, stride_for,
}

type Shelf = Int where 0 <= it <= (1 << 21) + 1

pub type Vacancies {
  pub readonly width: Width,
  pub readonly band_count: Band,
  stride: Stride,
  // A shelf is 32 bands, and has a table of its own.
  shelf_count: Shelf,
  // An entry has a bit for each band, which is 1 if the run is free in one of the band's rows. The
  // entries of runs that pass the zone's last column mean nothing.
  tables: List<u32>,
  // This is only used by `merge_shelves` and `anywhere`, and is kept so that it needn't allocate.
  merged: List<u32>,
}
  claim @stride == stride_for(@width) and @shelf_count == max((@band_count + 31) / 32, 1)
  claim @tables.size == @shelf_count * max_short * @stride + lanes
  claim @shelf_count == 1 or @merged.size == @stride - lanes
  claim every band in @band_count..@shelf_count * 32 {
    every first in 0..@width {
      every length in 1..max_short + 1 { not is_marked(@tables, @stride, band, first, length) }
    }
  }

// Whether the run of `length` columns at `first` is recorded as having room in a band.
pub spec fn Vacancies.has(self, band: Int, first: Int, length: Int) -> Bool {
  is_marked(@tables, @stride, band, first, length)
}

// Whether a change around `column` reaches the run that starts at `first`.
pub spec fn is_near(first: Int, column: Int) -> Bool { 0 <= first - column + reach < lanes }

// Every band has to be refreshed before it's used.
pub fn Vacancies.new(width: Width, band_count: Band) -> Vacancies {
  claim result.width == width and result.band_count == band_count

  (stride, shelf_count) = (stride_for(width), max(band_count.ceil_div(32), 1))
  Vacancies {
    width,
    band_count,
    stride,
    shelf_count,
    tables: List.filled(shelf_count * max_short * stride + lanes, u32(0)),
    merged: List.filled(if shelf_count > 1 { stride - lanes } else { 0 }, u32(0)),
  }
}

// Works out a band's bits again, for the runs around a column.
pub inline fn Vacancies.refresh(edit self, band: Band, column: Column, taken: [u64]) {
  require taken.size == window
  proved require band < @band_count and column < @width
  claim never panics
  claim @width == old @width and @band_count == old @band_count
  claim every other in 0..@band_count {
    every first in 0..@width {
      every length in 1..max_short + 1 {
        @has(other, first, length)
          == if other == band and is_near(first, column) {
            joined(taken, first - column + reach, length) != all_ones
          } else {
            (old self).has(other, first, length)
          }
      }
    }
  }

  (stride, bit) = (@stride, u32(1) << (band % 32))
  proof shelf_is_inside(self, band / 32)
  refresh_entries(
    edit around(edit @tables[band / 32 * max_short * stride..], stride, column),
    stride,
    bit,
    taken,
  )
  prove every other in 0..@shelf_count * 32 {
    every first in 0..@width {
      every length in 1..max_short + 1 {
        is_marked(@tables, stride, other, first, length)
          == if other == band and is_near(first, column) {
            joined(taken, first - column + reach, length) != all_ones
          } else {
            (old self).has(other, first, length)
          }
      }
    }
  } by {
    entry_changes(old self, @tables, band, column, other, first, length)
  }
}

inline fn refresh_entries(edit entries: [u32], stride: Stride, bit: u32, taken: [u64]) {
  require taken.size == window
  proved require entries.size == reach * stride + lanes
  claim never panics
  claim differ_in_vectors(old entries, entries, stride, 0)
  claim every s in 0..max_short {
    every j in 0..lanes {
      entries[s * stride + j]
        == refreshed((old entries)[s * stride + j], bit, joined(taken, j, s + 1))
    }
  }

  var rows = [u64(0); lanes]
  for strip in 0..max_short {
    invariant every at in strip * stride..entries.size { entries[at] == (old entries)[at] }

    join_next(edit rows, taken, strip)
    for k in 0..lanes {
      entries[strip * stride + k] = refreshed(entries[strip * stride + k], bit, rows[k])
    }
  }
}

inline fn refreshed(entry: u32, bit: u32, rows: u64) -> u32 {
  if rows == all_ones { entry & ~bit } else { entry | bit }
}

// Makes each lane's run, which has `length` columns, one longer.
inline fn join_next(edit rows: [u64; lanes], taken: [u64], length: Size) {
  require taken.size == window, length < max_short
  proved require every k in 0..lanes { rows[k] == joined(taken, k, length) }
  claim every k in 0..lanes { rows[k] == joined(taken, k, length + 1) }

  for k in 0..lanes { rows[k] |= taken[k + length] }
}

// Does what `refresh` would once a block has taken `row_bit` at this column, but before it does so.
// Words that have just been stored are slow to load at other offsets.
pub inline fn Vacancies.close(
  edit self,
  band: Band,
  column: Column,
  lines: Short,
  row_bit: u64,
  taken: [u64],
) {
  require taken.size == window
  proved require band < @band_count and column < @width
  claim never panics
  claim @width == old @width and @band_count == old @band_count

  // A run loses the band if it overlaps the block, and was only free in the block's row.
  claim every other in 0..@band_count {
    every first in 0..@width {
      every length in 1..max_short + 1 {
        @has(other, first, length)
          == ((old self).has(other, first, length)
            and not (other == band
              and overlap(first, length, column, lines) > 0
              and joined(taken, first - column + reach, length) == ~row_bit))
      }
    }
  }

  (stride, bit) = (@stride, u32(1) << (band % 32))
  close_entries(
    edit around(edit @tables[band / 32 * max_short * stride..], stride, column),
    stride,
    bit,
    lines,
    row_bit,
    taken,
  )
  prove every other in 0..@shelf_count * 32 {
    every first in 0..@width {
      every length in 1..max_short + 1 {
        is_marked(@tables, stride, other, first, length)
          == ((old self).has(other, first, length)
            and not (other == band
              and overlap(first, length, column, lines) > 0
              and joined(taken, first - column + reach, length) == ~row_bit))
      }
    }
  } by {
    entry_changes(old self, @tables, band, column, other, first, length)
  }
}

inline fn close_entries(
  edit entries: [u32],
  stride: Stride,
  bit: u32,
  lines: Short,
  row_bit: u64,
  taken: [u64],
) {
  require taken.size == window
  proved require entries.size == reach * stride + lanes
  claim never panics
  claim differ_in_vectors(old entries, entries, stride, 0)
  claim every s in 0..max_short {
    every j in 0..lanes {
      entries[s * stride + j] == cleared_if(
        (old entries)[s * stride + j],
        bit,
        overlap(j, s + 1, reach, lines) > 0 and joined(taken, j, s + 1) == ~row_bit,
      )
    }
  }

  var rows = [u64(0); lanes], cleared = [u32(0); lanes]
  for k in 0..lanes {
    cleared[k] = if u32(k) < u32(reach + lines) { bit } else { 0 }
  }

  for strip in 0..max_short {
    invariant every at in strip * stride..entries.size { entries[at] == (old entries)[at] }
    invariant every s in 0..strip {
      every j in 0..lanes {
        entries[s * stride + j] == cleared_if(
          (old entries)[s * stride + j],
          bit,
          overlap(j, s + 1, reach, lines) > 0 and joined(taken, j, s + 1) == ~row_bit,
        )
      }
    }

    join_next(edit rows, taken, strip)
    spec before = entries
    for k in 0..lanes {
      invariant every at in 0..entries.size {
        entries[at]
          == if strip * stride <= at < strip * stride + k {
            cleared_if(
              before[at],
              bit,
              overlap(at - strip * stride, strip + 1, reach, lines) > 0
                and rows[at - strip * stride] == ~row_bit,
            )
          } else {
            before[at]
          }
      }

      entry = entries[strip * stride + k]
      kept = entry & ~(cleared[k] & reaches[strip * lanes + k])
      prove kept == cleared_if(entry, bit, overlap(k, strip + 1, reach, lines) > 0)
      entries[strip * stride + k] = if rows[k] == ~row_bit { kept } else { entry }
    }
  }
}

// For each strip and lane, this is all 1s if that run doesn't end before the window's column.
const reaches: List<u32> = List.filled_by(max_short * lanes, at => {
  if at / lanes + at % lanes >= reach { u32.max_value() } else { 0 }
})

// Does what `refresh` would after lines were freed in one row, from that row's bits in the window.
pub inline fn Vacancies.open(edit self, band: Band, column: Column, taken: u32) {
  proved require band < @band_count and column < @width
  claim never panics
  claim @width == old @width and @band_count == old @band_count
  claim every other in 0..@band_count {
    every first in 0..@width {
      every length in 1..max_short + 1 {
        @has(other, first, length)
          == ((old self).has(other, first, length)
            or (other == band
              and is_near(first, column)
              and is_clear(taken, first - column + reach, length)))
      }
    }
  }

  (stride, bit) = (@stride, u32(1) << (band % 32))
  open_entries(
    edit around(edit @tables[band / 32 * max_short * stride..], stride, column),
    stride,
    bit,
    taken,
  )
  prove every other in 0..@shelf_count * 32 {
    every first in 0..@width {
      every length in 1..max_short + 1 {
        is_marked(@tables, stride, other, first, length)
          == ((old self).has(other, first, length)
            or (other == band
              and is_near(first, column)
              and is_clear(taken, first - column + reach, length)))
      }
    }
  } by {
    entry_changes(old self, @tables, band, column, other, first, length)
  }
}

inline fn open_entries(edit entries: [u32], stride: Stride, bit: u32, taken: u32) {
  proved require entries.size == reach * stride + lanes
  claim never panics
  claim differ_in_vectors(old entries, entries, stride, 0)
  claim every s in 0..max_short {
    every j in 0..lanes {
      entries[s * stride + j]
        == set_if((old entries)[s * stride + j], bit, is_clear(taken, j, s + 1))
    }
  }

  var ahead = [u32(0); lanes]
  for k in 0..lanes { ahead[k] = taken >> k }
  for strip in 0..max_short {
    invariant every at in strip * stride..entries.size { entries[at] == (old entries)[at] }
    invariant every s in 0..strip {
      every j in 0..lanes {
        entries[s * stride + j]
          == set_if((old entries)[s * stride + j], bit, is_clear(taken, j, s + 1))
      }
    }

    run = (u32(2) << strip) - 1
    spec before = entries
    for k in 0..lanes {
      invariant every at in 0..entries.size {
        entries[at]
          == if strip * stride <= at < strip * stride + k {
            set_if(before[at], bit, is_clear(taken, at - strip * stride, strip + 1))
          } else {
            before[at]
          }
      }

      proof run_is_clear(taken, k, strip)
      entry = entries[strip * stride + k]
      entries[strip * stride + k] = if (ahead[k] & run) == 0 { entry | bit } else { entry }
    }
  }
}

// Whether `length` bits of a row are 0, from bit `first` on.
pub spec fn is_clear(row: u32, first: Int, length: Int) -> Bool {
  opaque

  every k in 0..32 { not (first <= k < first + length and has_bit32(row, k)) }
}

// Returns the first band that has room for a run, going once around from `from`.
pub inline fn Vacancies.next_band(self, from: Band, column: Column, lines: Short) -> Band? {
  proved require from < max(@band_count, 1) and column < @width
  claim never panics
  claim if result is some(band) {
    band < @band_count and @has(band, column, lines)
  } else {
    every band in 0..@band_count { not @has(band, column, lines) }
  }

  (at, table_size) = (entry_of(@stride, column, lines), max_short * @stride)

  // Two shelves are read at once, since whether the first has any is hard to predict.
  shelf = from / 32
  var next = @shelf_after(shelf)
  proof entry_has_bands(self, shelf, column, lines)
  proof entry_has_bands(self, next, column, lines)
  here = @tables[shelf * table_size + at] & (u32.max_value() <<% (from % 32))
  near = u64(here) | (u64(@tables[next * table_size + at]) << 32)
  proof first_of_two(
    @tables[shelf * table_size + at],
    u32.max_value() <<% (from % 32),
    @tables[next * table_size + at],
  )
  if near != 0 {
    found = near.trailing_zeros()
    return (if found < 32 { shelf } else { next }) * 32 + found % 32
  }

  for step in 1..@shelf_count {
    invariant next
      == if shelf + step < @shelf_count { shelf + step } else { shelf + step - @shelf_count }
    invariant every band in 0..@shelf_count * 32 {
      if shelf < band / 32 <= shelf + step or band / 32 <= shelf + step - @shelf_count {
        not @has(band, column, lines)
      }
    }

    next = @shelf_after(next)
    proof entry_has_bands(self, next, column, lines)
    bands = @tables[next * table_size + at]
    if bands != 0 { return next * 32 + bands.trailing_zeros() }
  }

  none
}

inline fn Vacancies.shelf_after(self, shelf: Shelf) -> Shelf {
  if shelf + 1 < @shelf_count { shelf + 1 } else { 0 }
}

// Returns an item for each first column, which is 0 if no band has room for that run. Call
// `merge_shelves` first.
pub inline fn Vacancies.anywhere(self, lines: Short) -> [u32] {
  claim never panics
  claim result.size >= stride_for(@width) - lanes

  if @shelf_count == 1 { @tables[entry_of(@stride, 0, lines)..] } else { @merged }
}

pub inline fn Vacancies.merge_shelves(edit self, lines: Short) {
  claim never panics
  claim @width == old @width and @band_count == old @band_count
  claim every band in 0..@band_count {
    every first in 0..@width {
      every length in 1..max_short + 1 {
        @has(band, first, length) == (old self).has(band, first, length)
      }
    }
  }

  claim every first in 0..@width {
    (@anywhere(lines)[first] != 0) == any band in 0..@band_count { @has(band, first, lines) }
  } by {
    entry_has_bands(self, 0, first, lines)
  }

  if @shelf_count == 1 { return }

  at = entry_of(@stride, 0, lines)
  @merged.fill(0)
  for shelf in 0..@shelf_count {
    invariant every first in 0..@width {
      (@merged[first] != 0) == any band in 0..shelf * 32 { (old self).has(band, first, lines) }
    }

    bands = @tables[shelf * max_short * @stride + at..][..@merged.size]
    spec before = @merged
    for column in 0..bands.size { @merged[column] |= bands[column] }
    prove every first in 0..@width {
      (@merged[first] != 0)
        == (before[first] != 0
          or any band in shelf * 32..shelf * 32 + 32 { (old self).has(band, first, lines) })
    } by {
      entry_has_bands(old self, shelf, first, lines)
    }
  }
}
