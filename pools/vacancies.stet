// Records which bands have room for each short run of columns, so that none has to be searched.

import ../layout/shape { Width }
import ./bands { Band, window }
import ./grid { Column }
import ./short_runs { Short, Stride, around, entry_of, lanes, max_short, reach, stride_for }

type Shelf = Int where 0 <= it <= (1 << 21) + 1

pub type Vacancies {
  stride: Stride,
  // A shelf is 32 bands, and has a table of its own.
  shelf_count: Shelf,
  // An entry has a bit for each band, which is 1 if the run is free in one of the band's rows. The
  // entries of runs that pass the zone's last column mean nothing.
  tables: List<u32>,
  // This is only used within `anywhere`, and is kept so that it needn't allocate.
  joined: List<u32>,
}

// Every band has to be refreshed before it's used.
pub fn Vacancies.new(width: Width, band_count: Band) -> Vacancies {
  (stride, shelf_count) = (stride_for(width), max(band_count.ceil_div(32), 1))
  Vacancies {
    stride,
    shelf_count,
    tables: List.filled(shelf_count * max_short * stride + lanes, u32(0)),
    joined: List.filled(if shelf_count > 1 { stride - lanes } else { 0 }, u32(0)),
  }
}

// Works out a band's bits again, for the runs around a column.
pub inline fn Vacancies.refresh(edit self, band: Band, column: Column, taken: [u64]) {
  require taken.size == window

  (stride, bit) = (@stride, u32(1) << (band % 32))
  edit entries = around(edit @tables[band / 32 * max_short * stride..], stride, column)
  var rows = [u64(0); lanes]
  for strip in 0..max_short {
    for k in 0..lanes { rows[k] |= taken[k + strip] }
    for k in 0..lanes {
      entry = entries[strip * stride + k]
      entries[strip * stride + k] = if rows[k] == u64.max_value() {
        entry & ~bit
      } else {
        entry | bit
      }
    }
  }
}

// Does what `refresh` would once a block has taken `row_bit` at this column, but before it does so.
// Words that have just been stored are slow to load at other offsets.
pub inline fn Vacancies.close(
  edit self,
  band: Band,
  column: Column,
  lines: Short,
  row_bit: u64,
  taken: [u64],
) {
  require taken.size == window

  (stride, bit) = (@stride, u32(1) << (band % 32))
  edit entries = around(edit @tables[band / 32 * max_short * stride..], stride, column)
  var rows = [u64(0); lanes], cleared = [u32(0); lanes]
  for k in 0..lanes {
    cleared[k] = if u32(k) < u32(reach + lines) { bit } else { 0 }
  }

  // A run loses the band if it overlaps the block, and was only free in the block's row.
  for strip in 0..max_short {
    for k in 0..lanes { rows[k] |= taken[k + strip] }
    for k in 0..lanes {
      entry = entries[strip * stride + k]
      kept = entry & ~(cleared[k] & reaches[strip * lanes + k])
      entries[strip * stride + k] = if rows[k] == ~row_bit { kept } else { entry }
    }
  }
}

// For each strip and lane, this is all 1s if that run doesn't end before the window's column.
const reaches: List<u32> = List.filled_by(max_short * lanes, at => {
  if at / lanes + at % lanes >= reach { u32.max_value() } else { 0 }
})

// Does what `refresh` would after lines were freed in one row, from that row's bits in the window.
pub inline fn Vacancies.open(edit self, band: Band, column: Column, taken: u32) {
  (stride, bit) = (@stride, u32(1) << (band % 32))
  edit entries = around(edit @tables[band / 32 * max_short * stride..], stride, column)
  var ahead = [u32(0); lanes]
  for k in 0..lanes { ahead[k] = taken >> k }
  for strip in 0..max_short {
    run = (u32(2) << strip) - 1
    for k in 0..lanes {
      entry = entries[strip * stride + k]
      entries[strip * stride + k] = if (ahead[k] & run) == 0 { entry | bit } else { entry }
    }
  }
}

// Returns the first band that has room for a run, going once around from `from`.
pub inline fn Vacancies.next_band(self, from: Band, column: Column, lines: Short) -> Band? {
  (at, table_size) = (entry_of(@stride, column, lines), max_short * @stride)

  // Two shelves are read at once, since whether the first has any is hard to predict.
  shelf = from / 32
  var next = @shelf_after(shelf)
  here = @tables[shelf * table_size + at] & (u32.max_value() <<% (from % 32))
  near = u64(here) | (u64(@tables[next * table_size + at]) << 32)
  if near != 0 {
    found = near.trailing_zeros()
    return (if found < 32 { shelf } else { next }) * 32 + found % 32
  }

  for _ in 1..@shelf_count {
    next = @shelf_after(next)
    bands = @tables[next * table_size + at]
    if bands != 0 { return next * 32 + bands.trailing_zeros() }
  }

  none
}

inline fn Vacancies.shelf_after(self, shelf: Shelf) -> Shelf {
  if shelf + 1 < @shelf_count { shelf + 1 } else { 0 }
}

// Returns an item for each first column, which is 0 if no band has room for that run.
pub inline fn Vacancies.anywhere(edit self, lines: Short) -> edit [u32] {
  at = entry_of(@stride, 0, lines)
  if @shelf_count == 1 { return @tables[at..] }

  @joined.fill(0)
  for shelf in 0..@shelf_count {
    bands = @tables[shelf * max_short * @stride + at..][..@joined.size]
    for column in 0..bands.size { @joined[column] |= bands[column] }
  }

  @joined
}
