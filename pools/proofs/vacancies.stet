// Which entry and which bit stand for a run in a band.

part of vacancies

spec fn is_marked(tables: [u32], stride: Int, band: Int, first: Int, length: Int) -> Bool {
  opaque

  has_bit32(tables.get(slot(stride, band / 32, first, length)) else 0, band % 32)
}

spec fn cleared_if(entry: u32, bit: u32, condition: Bool) -> u32 {
  if condition { entry & ~bit } else { entry }
}

spec fn set_if(entry: u32, bit: u32, condition: Bool) -> u32 {
  if condition { entry | bit } else { entry }
}

proof fn shelf_is_inside(vacancies: Vacancies, shelf: Int) {
  require 0 <= shelf < vacancies.shelf_count

  spec start = shelf * max_short * vacancies.stride
  claim 0 <= start and start + max_short * vacancies.stride + lanes <= vacancies.tables.size
}

// What a change to one band's bit, in the entries around a column, does to any run in any band.
proof fn entry_changes(
  before: Vacancies,
  after: [u32],
  band: Int,
  column: Int,
  other: Int,
  first: Int,
  length: Int,
) {
  spec stride = before.stride
  spec start = around_start(stride, band / 32, column)
  spec at = start + (length - 1) * stride + (first - column + reach)
  spec bit = u32(1) <<% (band % 32)
  spec (was, now) =
    (before.has(other, first, length), is_marked(after, stride, other, first, length))

  require 0 <= band < before.band_count,
    0 <= other < before.shelf_count * 32,
    1 <= length <= max_short
  require 0 <= column < before.width, 0 <= first < before.width
  require differ_in_vectors(before.tables, after, stride, start)

  claim if other / 32 == band / 32 and is_near(first, column) {
    0 <= at < after.size
      and (after[at] != before.tables[at] or now == was)
      and (after[at] != before.tables[at] | bit or now == (was or other == band))
      and (after[at] != before.tables[at] & ~bit or now == (was and other != band))
  } else {
    now == was
  }

  shelf_is_inside(before, other / 32)
}

proof fn run_is_clear(row: u32, first: Int, strip: Int) {
  require 0 <= first < lanes, 0 <= strip < max_short
  claim ((row >> first) & ((u32(2) << strip) - 1) == 0) == is_clear(row, first, strip + 1) by bits
}

proof fn entry_has_bands(vacancies: Vacancies, shelf: Int, first: Int, length: Int) {
  require 0 <= shelf < vacancies.shelf_count, 0 <= first < vacancies.width, 1 <= length <= max_short

  spec at = slot(vacancies.stride, shelf, first, length)
  claim 0 <= at < vacancies.tables.size
  claim every band in shelf * 32..shelf * 32 + 32 {
    vacancies.has(band, first, length) == has_bit32(vacancies.tables[at], band - shelf * 32)
  }

  claim if vacancies.tables[at] == 0 {
    every band in shelf * 32..shelf * 32 + 32 { not vacancies.has(band, first, length) }
  } else {
    vacancies.tables[at].trailing_zeros() < 32
      and vacancies.has(shelf * 32 + vacancies.tables[at].trailing_zeros(), first, length)
  }
}

proof fn first_of_two(low: u32, mask: u32, high: u32) {
  spec both = u64(low & mask) | (u64(high) <<% 32)
  spec found = both.trailing_zeros()
  claim if both == 0 {
    high == 0
  } else if found < 32 {
    has_bit32(low, found)
  } else {
    found < 64 and has_bit32(high, found - 32)
  } by bits
}
