// How a hot pool finds a place without its tables. Each stage chooses a run of columns, and
// `free_spot` then looks for a row in which it's free. A stage only runs if those before it failed.
//
// 1. The first choice is the lightest run of all. It has room unless the zone is crowded.
// 2. `next_choice` is the lightest run that the gaps haven't ruled out. It's tried several times.
// 3. `choice_by_full_scan` reads every row, and so knows which runs have room.

part of hot_pool

// These are rough costs, in the time that a full scan takes for one word. They only decide when to
// give up on the second stage, so they change no answer. A try jumps from band to band, which the
// scan doesn't. It then chooses again, by a vector loop that takes several columns in that time.
const cost_of_jump = 16
const columns_per_word = 4

// Returns the place that a new block would get, and leaves `load_before` up to date.
inline fn HotPool.search(edit self, lines: Width) -> Spot? {
  proved require lines <= @grid.width
  proved require if @tables is some(tables) and tables.are_in_use { lines > max_short }
  claim never panics
  claim terminates
  claim @grid == old @grid and @taken == old @taken and @current_band == old @current_band
  claim has_totals(@grid, @taken, @load_before)
    and is_best_choice(@grid, @taken, lines, result?.column)
  claim if result is some(spot) {
    spot.column + lines <= @grid.width and @fits(spot.row, spot.column, lines)
  }

  if edit @tables is some(tables) { tables.before_search(lines, @taken, edit @load_before) }
  (starts, ends) = (@load_before[..@load_before.size - lines], @load_before[lines..])
  prove every column in 0..starts.size {
    ends[column] -% starts[column] == run_load(@grid, @taken, column, lines)
  } by {
    bands.run_load_is_limited(@grid, @taken, column, column + lines)
  }

  first_choice = totals.lightest_of_all(starts, ends)

  // It's the lightest of all runs, so if it has room, it's the lightest that has.
  prove is_best_choice(@grid, @taken, lines, first_choice)

  @free_spot(first_choice, lines) else @search_crowded(first_choice, lines)
}

// Goes on with a search whose first choice has no room. It tries the next lightest runs in turn,
// for a fraction of the time that it would take to look at them all, and then does that.
simd fn HotPool.search_crowded(edit self, first_choice: Size, lines: Width) -> Spot? {
  proved require first_choice + lines <= @grid.width and has_totals(@grid, @taken, @load_before)
  proved require every band in 0..@band_count {
    not has_room(@grid, @taken, band, first_choice, lines)
  }

  claim never panics
  claim terminates
  claim identical(self, HotPool {
    ..old self,
    gaps: @gaps,
    blocked: @blocked,
    band_words: @band_words,
  })

  claim is_best_choice(@grid, @taken, lines, result?.column)
  claim if result is some(spot) {
    spot.column + lines <= @grid.width and @fits(spot.row, spot.column, lines)
  }

  // A try reads a run in each band, and then chooses again. With nothing known, few would succeed.
  cost_of_try = @band_count * (lines + cost_of_jump) + @grid.width / columns_per_word + 1
  tries = if @gaps.renew(@taken.size) { 1 + @taken.size / cost_of_try } else { 0 }
  @gaps.rule_out(first_choice, lines)
  proof gaps.can_rule_out(old @gaps, @gaps, @grid, @taken, lines)
  for _ in 0..tries {
    invariant tries == 0 or @gaps.are_kept()

    column = try @next_choice(lines)
    if @free_spot(column, lines) is some(spot) { return spot }
    spec before = @gaps
    @gaps.rule_out(column, lines)
    proof gaps.can_rule_out(before, @gaps, @grid, @taken, lines)
  }

  @free_spot(try @choice_by_full_scan(lines), lines) else panic("those columns have room")
}

// Returns the first column of the least loaded run that may have room.
inline fn HotPool.next_choice(self, lines: Width) -> Size? {
  proved require lines <= @grid.width
    and has_totals(@grid, @taken, @load_before)
    and @gaps.are_kept()
  claim never panics
  claim is_best_choice(@grid, @taken, lines, result)
  claim if result is some(column) {
    column + lines <= @grid.width and lines <= @gaps.limit(column)
  }

  (starts, ends) = (@load_before[..@load_before.size - lines], @load_before[lines..])
  prove every column in 0..starts.size {
    ends[column] -% starts[column] == run_load(@grid, @taken, column, lines)
  } by {
    bands.run_load_is_limited(@grid, @taken, column, column + lines)
  }

  proof gaps.room_is_within_limits(@gaps, @grid, @taken, lines)
  @gaps.lightest_not_ruled_out(starts, ends, lines)
}

// Returns the first column of the least loaded run, among those that are free in some row. It
// rules out all that aren't.
fn HotPool.choice_by_full_scan(edit self, lines: Width) -> Size? {
  proved require lines <= @grid.width and has_totals(@grid, @taken, @load_before)
  claim never panics
  claim terminates
  claim @grid == old @grid and @taken == old @taken and is_best_choice(@grid, @taken, lines, result)
  claim if result is some(column) {
    column + lines <= @grid.width
      and any band in 0..@band_count { has_room(@grid, @taken, band, column, lines) }
  }

  edit blocked = @blocked[..@grid.width - lines + 1]
  full_scan.find_room(edit blocked, edit @band_words, @grid, @taken, lines)
  @gaps.rule_out_all(blocked, lines)
  proof gaps.can_rule_out(old @gaps, @gaps, @grid, @taken, lines)

  var best: Size? = none, best_load = Int.max_value()
  for column, rows in blocked {
    invariant if best is some(chosen) {
      chosen < column
        and blocked[chosen] != all_ones
        and best_load == run_load(@grid, @taken, chosen, lines)
    } else {
      best_load == Int.max_value()
    }

    proof bands.run_load_is_limited(@grid, @taken, column, column + lines)
    load = Int(@load_before[column + lines] - @load_before[column])
    if rows != all_ones and load < best_load { (best, best_load) = (column, load) }
  }

  best
}

// Finds a row in which the run of columns that starts at `column` is free.
fn HotPool.free_spot(self, column: Size, lines: Width) -> Spot? {
  proved require column + lines <= @grid.width
  claim never panics
  claim if result is some(spot) {
    spot.column == column and @fits(spot.row, column, lines)
  } else {
    every band in 0..@band_count { not has_room(@grid, @taken, band, column, lines) }
  }

  proof gaps.room_is_within_limits(@gaps, @grid, @taken, lines)
  if not @gaps.allow(column, lines) { return none }

  var band = @current_band
  for step in 0..@band_count {
    invariant band < max(@band_count, 1)
      and (band == @current_band + step or band == @current_band + step - @band_count)
    invariant every seen in 0..@band_count {
      if @current_band <= seen < @current_band + step or seen < @current_band + step - @band_count {
        not has_room(@grid, @taken, seen, column, lines)
      }
    }

    proof bands.band_is_inside(@grid, band)
    at = reach + band * @grid.width + column
    var rows: u64 = 0
    for count, word in @taken[at..at + lines] {
      invariant rows == joined(@taken, at, count)

      rows |= word
    }

    if rows != all_ones {
      proof bands.first_clear_row(rows)
      proof bands.fits_if_clear(@grid, @taken, band * 64 + (~rows).trailing_zeros(), column, lines)
      return Spot { row: band * 64 + (~rows).trailing_zeros(), column }
    }

    band = if band + 1 == @band_count { 0 } else { band + 1 }
  }

  none
}
