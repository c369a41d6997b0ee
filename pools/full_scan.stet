// Finds every run of columns that has room, by reading the whole of a hot pool's bitmap.

import ../layout/shape { Width }
import ./bands { all_ones, band_count_of, has_room, is_bitmap, joined, word_at }
import ./grid { Grid }
import ./short_runs { reach }

// Leaves `blocked[c]` as all 1s unless the run at column c is free in some row.
pub inline fn find_room(
  edit blocked: [u64],
  edit band_words: [u64],
  grid: Grid,
  taken: [u64],
  lines: Width,
) {
  proved require is_bitmap(grid, taken)
    and band_words.size == grid.width
    and lines <= grid.width
    and blocked.size == grid.width - lines + 1
  claim never panics
  claim terminates
  claim every column in 0..blocked.size {
    (blocked[column] != all_ones)
      == any band in 0..band_count_of(grid) { has_room(grid, taken, band, column, lines) }
  }

  blocked.fill(all_ones)
  for band in 0..grid.rows.ceil_div(64) {
    invariant every column in 0..blocked.size {
      (blocked[column] != all_ones)
        == any seen in 0..band { has_room(grid, taken, seen, column, lines) }
    }

    words = taken[reach + band * grid.width..][..grid.width]
    prove every column in 0..blocked.size {
      joined(words, column, lines) == joined(taken, word_at(grid, band, column), lines)
    } by {
      bands.joined_is_same(words, column, taken, word_at(grid, band, column), lines)
    }

    unblock_free_runs(edit blocked, edit band_words, words, lines)
  }
}

// Clears a bit of `blocked[c]` for each row of the band in which the run at column c is free. Each
// pass doubles the number of its `words` that have been joined into each item of `band`.
simd fn unblock_free_runs(edit blocked: [u64], edit band: [u64], words: [u64], lines: Width) {
  require band.size == words.size, lines <= words.size, blocked.size == band.size - lines + 1
  claim never panics
  claim terminates
  claim every column in 0..blocked.size {
    blocked[column] == (old blocked)[column] & joined(words, column, lines)
  }

  var count = min(lines, 2)
  for column in 0..band.size - count + 1 {
    band[column] = words[column] | words[column + count - 1]
  }

  prove every column in 0..band.size - count + 1 { band[column] == joined(words, column, count) }

  while 2 * count < lines {
    invariant 1 <= count <= lines
      and every column in 0..band.size - count + 1 { band[column] == joined(words, column, count) }

    decreases lines - count

    for column in 0..band.size - count { band[column] |= band[column + count] }

    prove every column in 0..band.size - 2 * count + 1 {
      band[column] == joined(words, column, count + count)
    } by {
      bands.joined_overlaps(words, column, count, count)
    }

    count += count
  }

  // Two of those words now cover a run, and may overlap.
  step = lines - count
  prove every column in 0..blocked.size {
    band[column] | band[column + step] == joined(words, column, lines)
  } by {
    bands.joined_overlaps(words, column, count, step)
  }

  for column in 0..blocked.size { blocked[column] &= band[column] | band[column + step] }
}
