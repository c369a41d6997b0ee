// Places the blocks of a hot zone, each on the least loaded colors that have room for it.
//
// A color's load is the number of live blocks that have a line in it. The colors are chosen first,
// and then a row where they're all free. Only in a zone that's nearly full can there be no such
// row. Then the next lightest colors are tried, passing over those that are known to have no room.
// Short blocks usually skip the searches, by way of tables.

import ../layout/shape { Width, max_lines }
import ./bands {
  Band, adds_block, all_ones, are_in_use, band_count_of, can_change, changes_block, has_room,
  has_totals, is_bitmap, is_lightest, joined, run_load, word_at,
}
import ./gaps { Gaps }
import ./grid { Grid, Spot, row_bit }
import ./short_runs { Short, max_short, reach }
import ./tables { Tables }

pub type HotPool {
  pub readonly grid: Grid,
  // Item c is the total load of the columns before c, so a run's load takes one subtraction. It
  // isn't kept up to date while the tables are in use.
  load_before: List<u32>,
  // A bit for each line, laid out as bands.stet says.
  taken: List<u64>,
  band_count: Band,
  // The band that the last block went into. Searches start here, and so skip those that filled up.
  pub readonly current_band: Band,
  tables: Tables?,
  gaps: Gaps,
  // These are only used within `lightest_with_room`, and are kept so that it needn't allocate.
  band_words: List<u64>,
  blocked: List<u64>,
}
  claim @grid.line_count() <= max_lines and is_bitmap(@grid, @taken)
  claim @band_count == band_count_of(@grid) and @current_band < max(@band_count, 1)
  claim @load_before.size == @grid.width + 1
  claim @band_words.size == @grid.width and @blocked.size == @grid.width
  claim if @tables is some(tables) { tables.grid == @grid }
  claim @gaps.width == @grid.width and @gaps.agree_with(@grid, @taken)

  // Whichever way the next block is placed, the loads that it goes by are the true ones.
  claim if @tables is some(tables) and tables.are_in_use {
    tables.agree_with(@taken)
  } else {
    has_totals(@grid, @taken, @load_before)
  }

// Whether this line is in the region, and no block has it.
pub spec fn HotPool.is_free(self, row: Int, column: Int) -> Bool {
  bands.is_free(@grid, @taken, row, column)
}

pub spec fn HotPool.fits(self, row: Int, column: Int, lines: Int) -> Bool {
  bands.fits(@grid, @taken, row, column, lines)
}

// The number of lines that are in use, in the run of `lines` columns that starts at `column`.
pub spec fn HotPool.load(self, column: Int, lines: Int) -> Int {
  run_load(@grid, @taken, column, lines)
}

pub spec fn HotPool.has_lighter(self, column: Int, lines: Int) -> Bool {
  bands.has_lighter(@grid, @taken, column, lines)
}

pub proof fn load_counts_lines(pool: HotPool, column: Int, lines: Int) {
  require column >= 0, lines >= 0, column + lines <= pool.grid.width

  spec last = column + lines - 1
  claim pool.load(column, lines)
    == if lines == 0 {
      0
    } else {
      pool.load(column, lines - 1) + range_list(0, pool.grid.rows)
        .count(row => pool.grid.has(row, last) and not pool.is_free(row, last))
    }

  unfold bands.total(pool.grid, pool.taken, column + lines)
}

pub fn HotPool.new(grid: Grid) -> HotPool {
  proved require grid.line_count() <= max_lines
  claim result.grid == grid
  claim every row in 0..grid.rows {
    every column in 0..grid.width { result.is_free(row, column) == grid.has(row, column) }
  }

  taken = bands.empty_bitmap(grid)

  HotPool {
    grid,
    load_before: List.filled(grid.width + 1, u32(0)),
    taken,
    band_count: grid.rows.ceil_div(64),
    current_band: 0,
    tables: Tables.new(grid),
    gaps: Gaps.new(grid.width),
    band_words: List.filled(grid.width, u64(0)),
    blocked: List.filled(grid.width, u64(0)),
  }
}

// Of equally loaded runs, it takes the first. Returns none if no row has that many free lines
// together.
pub inline fn HotPool.allocate(edit self, lines: Width) -> Spot? {
  require lines <= @grid.width
  claim never panics
  claim terminates
  claim @grid == old @grid
  claim if result is some(spot) { (old self).fits(spot.row, spot.column, lines) }

  // No place that would do is lighter, and if the block is refused, there's none.
  claim every row in 0..@grid.rows {
    every column in 0..@grid.width {
      if (old self).fits(row, column, lines) {
        result is some(spot)
          and (old self).load(spot.column, lines) <= (old self).load(column, lines)
          and (spot.column <= column
            or (old self).load(spot.column, lines) < (old self).load(column, lines))
      }
    }
  } by {
    bands.lightest_beats(@grid, old @taken, lines, result?.column, row, column)
  }

  claim every row in 0..@grid.rows {
    every column in 0..@grid.width {
      @is_free(row, column)
        == ((old self).is_free(row, column)
          and not (result is some(spot) and spot.covers(lines, row, column)))
    }
  }

  spot = try if edit @tables is some(tables)
      and tables.are_in_use
      and Short.of(lines) is some(short) {
    tables.allocate(edit @taken, @current_band, short)
  } else {
    @allocate_by_search(lines)
  }

  proof bands.block_changes_lines(@grid, old @taken, @taken, spot, lines)
  proof gaps.block_keeps_limits(@gaps, @grid, old @taken, @taken, spot, lines)
  @current_band = spot.row / 64
  spot
}

// Returns false, and changes nothing, unless all of those lines are free. The next search begins
// where it would have, so this undoes a `release`.
pub fn HotPool.allocate_at(edit self, spot: Spot, lines: Width) -> Bool {
  claim never panics
  claim terminates
  claim @grid == old @grid and result == (old self).fits(spot.row, spot.column, lines)
  claim every row in 0..@grid.rows {
    every column in 0..@grid.width {
      @is_free(row, column)
        == ((old self).is_free(row, column) and not (result and spot.covers(lines, row, column)))
    }
  }

  if not @are_free(spot, lines) { return false }
  @flip(spot, lines, is_added: true)
  proof bands.block_changes_lines(@grid, old @taken, @taken, spot, lines)
  true
}

fn HotPool.are_free(self, spot: Spot, lines: Width) -> Bool {
  claim never panics
  claim result == @fits(spot.row, spot.column, lines)
  claim if result { @grid.has_block(spot, lines) }

  if not @grid.contains(spot, lines) { return false }
  proof bands.words_of_row(@grid, @taken, spot.row, spot.column, lines)
  at = bands.word_of(@grid, spot)
  @taken[at..at + lines].all(word => (word & row_bit(spot.row)) == 0)
}

// Returns whether those lines are free, and no place for as many is less loaded. It changes no
// later answer.
pub simd fn HotPool.is_lightest_place(edit self, spot: Spot, lines: Width) -> Bool {
  claim never panics
  claim terminates
  claim @grid == old @grid and @taken == old @taken and @current_band == old @current_band
  claim result == (@fits(spot.row, spot.column, lines) and not @has_lighter(spot.column, lines))

  if not @are_free(spot, lines) { return false }
  if edit @tables is some(tables) and tables.are_in_use and Short.of(lines) is some(short) {
    return not tables.has_lighter(proof_only(@taken), spot.column, short)
  }

  best = @search(lines)
  proof if best is some(other) { bands.room_is_in_a_row(@grid, @taken, other.column, lines) }
  proof bands.lightest_decides(@grid, @taken, lines, best?.column, spot.column)
  not (best is some(other) and @load_of(other.column, lines) < @load_of(spot.column, lines))
}

fn HotPool.load_of(self, column: Size, lines: Width) -> Int {
  proved require column + lines <= @grid.width and has_totals(@grid, @taken, @load_before)
  claim never panics
  claim result == @load(column, lines)

  Int(@load_before[column + lines]) - Int(@load_before[column])
}

// Has the next search begin at a band that an earlier one did.
pub fn HotPool.restart_search(edit self, band: Band) {
  proved require band < max(band_count_of(@grid), 1)
  claim never panics
  claim identical(self, HotPool { ..old self, current_band: band })

  @current_band = band
}

// `simd` also keeps this and `release_by_words` from being inlined into the path of short blocks.
simd fn HotPool.allocate_by_search(edit self, lines: Width) -> Spot? {
  require lines <= @grid.width
  proved require if @tables is some(tables) and tables.are_in_use { lines > max_short }
  claim never panics
  claim terminates
  claim @grid == old @grid and is_lightest(@grid, old @taken, lines, result?.column)
  claim if result is some(spot) {
    adds_block(@grid, old @taken, @taken, spot, lines)
  } else {
    @taken == old @taken
  }

  spot = try @search(lines)
  @flip(spot, lines, is_added: true)
  spot
}

// Returns the place that a new block would get, and leaves `load_before` up to date.
inline fn HotPool.search(edit self, lines: Width) -> Spot? {
  proved require lines <= @grid.width
  proved require if @tables is some(tables) and tables.are_in_use { lines > max_short }
  claim never panics
  claim terminates
  claim @grid == old @grid and @taken == old @taken and @current_band == old @current_band
  claim has_totals(@grid, @taken, @load_before)
    and is_lightest(@grid, @taken, lines, result?.column)
  claim if result is some(spot) {
    spot.column + lines <= @grid.width and @fits(spot.row, spot.column, lines)
  }

  if edit @tables is some(tables) { tables.before_search(lines, @taken, edit @load_before) }
  (starts, ends) = (@load_before[..@load_before.size - lines], @load_before[lines..])
  prove every column in 0..starts.size {
    ends[column] -% starts[column] == run_load(@grid, @taken, column, lines)
  } by {
    bands.run_load_is_limited(@grid, @taken, column, column + lines)
  }

  first_choice = lightest(starts, ends)

  // It's the lightest of all runs, so if it has room, it's the lightest that has.
  prove is_lightest(@grid, @taken, lines, first_choice)

  @free_spot(first_choice, lines) else @next_choice(first_choice, lines)
}

// Returns false, and changes nothing, unless all of those lines are in use.
pub inline fn HotPool.release(edit self, spot: Spot, lines: Width) -> Bool {
  claim never panics
  claim terminates
  claim @grid == old @grid
  claim result == every column in spot.column..spot.column + lines {
    @grid.has(spot.row, column) and not (old self).is_free(spot.row, column)
  }

  claim every row in 0..@grid.rows {
    every column in 0..@grid.width {
      @is_free(row, column)
        == ((old self).is_free(row, column) or result and spot.covers(lines, row, column))
    }
  }

  if not @grid.contains(spot, lines) { return false }
  if edit @tables is some(tables) and tables.are_in_use and Short.of(lines) is some(short) {
    if not tables.release(edit @taken, spot.row, spot.column, short) { return false }
    proof bands.block_changes_lines(@grid, @taken, old @taken, spot, lines)
    proof gaps.block_keeps_limits(@gaps, @grid, @taken, old @taken, spot, lines)
    @gaps.after_free(@grid, @taken, spot, lines)
    return true
  }

  was_in_use = @release_by_words(spot, lines)
  proof if was_in_use {
    bands.block_changes_lines(@grid, @taken, old @taken, spot, lines)
  }

  was_in_use
}

simd fn HotPool.release_by_words(edit self, spot: Spot, lines: Width) -> Bool {
  proved require @grid.has_block(spot, lines)
  claim never panics
  claim terminates
  claim @grid == old @grid and result == are_in_use(@grid, old @taken, spot, lines)
  claim if result {
    adds_block(@grid, @taken, old @taken, spot, lines)
  } else {
    @taken == old @taken
  }

  proof bands.words_of_row(@grid, @taken, spot.row, spot.column, lines)
  at = bands.word_of(@grid, spot)

  if @taken[at..at + lines].any(word => (word & row_bit(spot.row)) == 0) { return false }
  @flip(spot, lines, is_added: false)
  true
}

// Returns what `release` would.
pub fn HotPool.can_release(self, spot: Spot, lines: Width) -> Bool {
  claim never panics
  claim result == every column in spot.column..spot.column + lines {
    @grid.has(spot.row, column) and not @is_free(spot.row, column)
  }

  if not @grid.contains(spot, lines) { return false }
  proof bands.words_of_row(@grid, @taken, spot.row, spot.column, lines)
  at = bands.word_of(@grid, spot)
  @taken[at..at + lines].all(word => (word & row_bit(spot.row)) != 0)
}

// Marks a block's lines as taken or as free, and changes the loads and the gaps to match.
inline fn HotPool.flip(edit self, spot: Spot, lines: Width, is_added: Bool) {
  proved require can_change(@grid, @taken, spot, lines, is_added)
  claim never panics
  claim terminates
  claim @grid == old @grid and changes_block(@grid, old @taken, @taken, spot, lines, is_added)

  if edit @tables is some(tables) and tables.are_in_use {
    tables.enter(edit @taken, spot, lines, is_added)
  } else {
    bands.flip(@grid, edit @taken, spot, lines, is_added)
    spec (without, within) = if is_added { (old @taken, @taken) } else { (@taken, old @taken) }
    proof bands.block_changes_lines(@grid, without, within, spot, lines)
    proof bands.block_changes_totals(@grid, without, within, spot, lines)
    proof bands.totals_are_limited(@grid, @taken)
    add_load(edit @load_before[spot.column + 1..], lines, if is_added { 1 } else { minus_one })
    prove has_totals(@grid, @taken, @load_before)
  }

  proof if is_added {
    gaps.block_keeps_limits(@gaps, @grid, old @taken, @taken, spot, lines)
  } else {
    gaps.block_keeps_limits(@gaps, @grid, @taken, old @taken, spot, lines)
  }

  if not is_added { @gaps.after_free(@grid, @taken, spot, lines) }
}

// Finds a row in which the run of columns that starts at `column` is free.
fn HotPool.free_spot(self, column: Size, lines: Width) -> Spot? {
  proved require column + lines <= @grid.width
  claim never panics
  claim if result is some(spot) {
    spot.column == column and @fits(spot.row, column, lines)
  } else {
    every band in 0..@band_count { not has_room(@grid, @taken, band, column, lines) }
  }

  proof gaps.room_is_within_limits(@gaps, @grid, @taken, lines)
  if not @gaps.allow(column, lines) { return none }

  var band = @current_band
  for step in 0..@band_count {
    invariant band < max(@band_count, 1)
      and (band == @current_band + step or band == @current_band + step - @band_count)
    invariant every seen in 0..@band_count {
      if @current_band <= seen < @current_band + step or seen < @current_band + step - @band_count {
        not has_room(@grid, @taken, seen, column, lines)
      }
    }

    proof bands.band_is_inside(@grid, band)
    at = reach + band * @grid.width + column
    var rows: u64 = 0
    for count, word in @taken[at..at + lines] {
      invariant rows == joined(@taken, at, count)

      rows |= word
    }

    if rows != all_ones {
      proof bands.first_clear_row(rows)
      proof bands.fits_if_clear(@grid, @taken, band * 64 + (~rows).trailing_zeros(), column, lines)
      return Spot { row: band * 64 + (~rows).trailing_zeros(), column }
    }

    band = if band + 1 == @band_count { 0 } else { band + 1 }
  }

  none
}

// Goes on with a search whose first choice has no room. It tries the next lightest runs in turn,
// for a fraction of the time that it would take to look at them all, and then does that.
simd fn HotPool.next_choice(edit self, first_choice: Size, lines: Width) -> Spot? {
  proved require first_choice + lines <= @grid.width and has_totals(@grid, @taken, @load_before)
  proved require every band in 0..@band_count {
    not has_room(@grid, @taken, band, first_choice, lines)
  }

  claim never panics
  claim terminates
  claim identical(self, HotPool {
    ..old self,
    gaps: @gaps,
    blocked: @blocked,
    band_words: @band_words,
  })

  claim is_lightest(@grid, @taken, lines, result?.column)
  claim if result is some(spot) {
    spot.column + lines <= @grid.width and @fits(spot.row, spot.column, lines)
  }

  // A try reads a run in each band, and then chooses again. With nothing known, few would succeed.
  cost_of_try = @band_count * (lines + 16) + @grid.width / 4 + 1
  tries = if @gaps.renew(@taken.size) { 1 + @taken.size / cost_of_try } else { 0 }
  @gaps.rule_out(first_choice, lines)
  proof gaps.can_rule_out(old @gaps, @gaps, @grid, @taken, lines)
  for _ in 0..tries {
    invariant tries == 0 or @gaps.are_kept()

    column = try @lightest_left(lines)
    if @free_spot(column, lines) is some(spot) { return spot }
    spec before = @gaps
    @gaps.rule_out(column, lines)
    proof gaps.can_rule_out(before, @gaps, @grid, @taken, lines)
  }

  @free_spot(try @lightest_with_room(lines), lines) else panic("those columns have room")
}

// Returns the first column of the least loaded run that may have room.
inline fn HotPool.lightest_left(self, lines: Width) -> Size? {
  proved require lines <= @grid.width
    and has_totals(@grid, @taken, @load_before)
    and @gaps.are_kept()
  claim never panics
  claim is_lightest(@grid, @taken, lines, result)
  claim if result is some(column) {
    column + lines <= @grid.width and lines <= @gaps.limit(column)
  }

  (starts, ends) = (@load_before[..@load_before.size - lines], @load_before[lines..])
  prove every column in 0..starts.size {
    ends[column] -% starts[column] == run_load(@grid, @taken, column, lines)
  } by {
    bands.run_load_is_limited(@grid, @taken, column, column + lines)
  }

  proof gaps.room_is_within_limits(@gaps, @grid, @taken, lines)
  @gaps.lightest(starts, ends, lines)
}

// Returns the first column of the least loaded run, among those that are free in some row. It
// rules out all that aren't.
fn HotPool.lightest_with_room(edit self, lines: Width) -> Size? {
  proved require lines <= @grid.width and has_totals(@grid, @taken, @load_before)
  claim never panics
  claim terminates
  claim @grid == old @grid and @taken == old @taken and is_lightest(@grid, @taken, lines, result)
  claim if result is some(column) {
    column + lines <= @grid.width
      and any band in 0..@band_count { has_room(@grid, @taken, band, column, lines) }
  }

  edit blocked = @blocked[..@grid.width - lines + 1]
  find_room(edit blocked, edit @band_words, @grid, @taken, lines)
  @gaps.rule_out_all(blocked, lines)
  proof gaps.can_rule_out(old @gaps, @gaps, @grid, @taken, lines)

  var best: Size? = none, best_load = Int.max_value()
  for column, rows in blocked {
    invariant if best is some(chosen) {
      chosen < column
        and blocked[chosen] != all_ones
        and best_load == run_load(@grid, @taken, chosen, lines)
    } else {
      best_load == Int.max_value()
    }

    proof bands.run_load_is_limited(@grid, @taken, column, column + lines)
    load = Int(@load_before[column + lines] - @load_before[column])
    if rows != all_ones and load < best_load { (best, best_load) = (column, load) }
  }

  best
}

// Leaves `blocked[c]` as all 1s unless the run at column c is free in some row.
inline fn find_room(
  edit blocked: [u64],
  edit band_words: [u64],
  grid: Grid,
  taken: [u64],
  lines: Width,
) {
  proved require is_bitmap(grid, taken)
    and band_words.size == grid.width
    and lines <= grid.width
    and blocked.size == grid.width - lines + 1
  claim never panics
  claim terminates
  claim every column in 0..blocked.size {
    (blocked[column] != all_ones)
      == any band in 0..band_count_of(grid) { has_room(grid, taken, band, column, lines) }
  }

  blocked.fill(all_ones)
  for band in 0..grid.rows.ceil_div(64) {
    invariant every column in 0..blocked.size {
      (blocked[column] != all_ones)
        == any seen in 0..band { has_room(grid, taken, seen, column, lines) }
    }

    words = taken[reach + band * grid.width..][..grid.width]
    prove every column in 0..blocked.size {
      joined(words, column, lines) == joined(taken, word_at(grid, band, column), lines)
    } by {
      bands.joined_is_same(words, column, taken, word_at(grid, band, column), lines)
    }

    unblock_free_runs(edit blocked, edit band_words, words, lines)
  }
}

// Clears a bit of `blocked[c]` for each row of the band in which the run at column c is free. Each
// pass doubles the number of its `words` that have been joined into each item of `band`.
simd fn unblock_free_runs(edit blocked: [u64], edit band: [u64], words: [u64], lines: Width) {
  require band.size == words.size, lines <= words.size, blocked.size == band.size - lines + 1
  claim never panics
  claim terminates
  claim every column in 0..blocked.size {
    blocked[column] == (old blocked)[column] & joined(words, column, lines)
  }

  var count = min(lines, 2)
  for column in 0..band.size - count + 1 {
    band[column] = words[column] | words[column + count - 1]
  }

  prove every column in 0..band.size - count + 1 { band[column] == joined(words, column, count) }

  while 2 * count < lines {
    invariant 1 <= count <= lines
      and every column in 0..band.size - count + 1 { band[column] == joined(words, column, count) }

    decreases lines - count

    for column in 0..band.size - count { band[column] |= band[column + count] }

    prove every column in 0..band.size - 2 * count + 1 {
      band[column] == joined(words, column, count + count)
    } by {
      bands.joined_overlaps(words, column, count, count)
    }

    count += count
  }

  // Two of those words now cover a run, and may overlap.
  step = lines - count
  prove every column in 0..blocked.size {
    band[column] | band[column + step] == joined(words, column, lines)
  } by {
    bands.joined_overlaps(words, column, count, step)
  }

  for column in 0..blocked.size { blocked[column] &= band[column] | band[column + step] }
}

// Returns the first column of the least loaded run, whether or not it has room. The two slices have
// the total load before each run's start, and before its end.
simd fn lightest(starts: [u32], ends: [u32]) -> Size {
  require starts.size == ends.size
  proved require starts.size > 0
  claim never panics
  claim terminates
  claim result < starts.size
  claim every column in 0..starts.size {
    ends[result] -% starts[result] <= ends[column] -% starts[column]
  }

  claim every column in 0..result {
    ends[result] -% starts[result] != ends[column] -% starts[column]
  }

  // The totals never fall, so these differences don't wrap.
  var least = u32.max_value()
  for column in 0..starts.size {
    invariant every seen in 0..column { least <= ends[seen] -% starts[seen] }
    invariant if column == 0 {
      least == u32.max_value()
    } else {
      any seen in 0..column { least == ends[seen] -% starts[seen] }
    }

    least = min(least, ends[column] -% starts[column])
  }

  // A loop that stops at the first match isn't vectorized, so this one tests 32 runs at a time.
  var at: Size = 0
  while at + 32 <= starts.size {
    invariant at <= starts.size and every seen in 0..at { ends[seen] -% starts[seen] != least }

    var found: u32 = 0
    for k in 0..32 {
      invariant every j in 0..32 {
        has_bit32(found, j) == (j < k and ends[at + j] -% starts[at + j] == least)
      }

      found |= if ends[at + k] -% starts[at + k] == least { u32(1) << k } else { 0 }
    }

    if found != 0 { return at + found.trailing_zeros() }
    at += 32
  }

  for column in at..starts.size {
    if ends[column] -% starts[column] == least { return column }
  }

  panic("there's at least one run")
}

const minus_one = u32.max_value()

// Adds `change`, modulo 2^32, to the load of each column of a run. `totals` starts with the first
// total that includes the run's first column.
simd fn add_load(edit totals: [u32], lines: Width, change: u32) {
  proved require lines <= totals.size and (change == 1 or change == minus_one)
  claim never panics
  claim every at in 0..totals.size {
    totals[at] == moved((old totals)[at], min(at + 1, lines), change)
  }

  var added: u32 = 0
  for done, edit total in totals[..lines] {
    invariant added == moved(0, done, change)

    added +%= change
    total +%= added
  }

  for edit total in totals[lines..] { total +%= added }
}

spec fn moved(total: u32, count: Int, change: u32) -> u32 {
  if change == 1 { total +% u32.wrap(count) } else { total -% u32.wrap(count) }
}
