// Why the first place in a region decides which of its rows have one.

part of room

spec fn is_first_run(shape: Shape, colors: Colors, start: Int, first: Int, lines: Int) -> Bool {
  is_run(shape, colors, start, first, lines)
    and every other in 0..first { not is_run(shape, colors, start, other, lines) }
}

// Where a row's first place is, given the region's, which isn't in a later row.
spec fn first_in_row(shape: Shape, colors: Colors, first: Int, row: Int) -> Int {
  if row == first / shape.sets { first } else { row * shape.sets + colors.first }
}

proof fn row_place_is(
  shape: Shape,
  colors: Colors,
  start: Int,
  size: Int,
  first: Int,
  lines: Int,
  row: Int,
) {
  require colors.first + colors.count <= shape.sets,
    lines >= 1,
    is_first_run(shape, colors, start, first, lines)

  spec line = first_in_row(shape, colors, first, row)
  claim row_has_place(shape, colors, start, size, row, lines)
    == (row >= first / shape.sets and (line + lines) * shape.line_size <= start + size)

  if row >= first / shape.sets { prove is_run(shape, colors, start, line, lines) }
}

// Some rows all have a place exactly when the earliest that could do.
proof fn rows_end_at(
  shape: Shape,
  colors: Colors,
  start: Int,
  size: Int,
  first: Int,
  lines: Int,
  rows: Int,
) {
  require colors.first + colors.count <= shape.sets,
    lines >= 1,
    rows >= 1,
    is_first_run(shape, colors, start, first, lines)

  require first <= Int.max_value()

  spec first_row = first / shape.sets
  spec last = first_in_row(shape, colors, first, first_row + rows - 1)
  claim (any from: Int {
    every row in from..from + rows { row_has_place(shape, colors, start, size, row, lines) }
  }) == ((last + lines) * shape.line_size <= start + size)

  if (last + lines) * shape.line_size <= start + size {
    prove every row in first_row..first_row + rows {
      row_has_place(shape, colors, start, size, row, lines)
    } by {
      row_place_is(shape, colors, start, size, first, lines, row)
    }

    prove any from: Int {
      from == first_row
        and every row in from..from + rows { row_has_place(shape, colors, start, size, row, lines) }
    }
  } else {
    prove every from: Int {
      not (row_has_place(shape, colors, start, size, from, lines)
        and row_has_place(shape, colors, start, size, from + rows - 1, lines))
    }
  }
}

// Buffers that have their rows in a region that's within the limits have them in the largest.
pub proof fn places_are_within_limits(
  shape: Shape,
  groups: [BufferGroup],
  plan: Division,
  start: Size,
  size: Size,
) {
  require plan.is_for(shape, groups), size <= largest_size(shape, start)
  claim if have_places(shape, groups, plan, groups.size, start, size) {
    are_within_limits(shape, groups, plan, groups.size, start)
  }

  prove every at in 0..groups.size {
    every buffer in groups[at].buffers {
      if has_rows(shape, buffer, plan.zones[plan.zone_of[at]].colors, start, size) {
        has_rows(
          shape,
          buffer,
          plan.zones[plan.zone_of[at]].colors,
          start,
          largest_size(shape, start),
        )
      }
    }
  } by {
    rows_stay(
      shape,
      buffer,
      plan.zones[plan.zone_of[at]].colors,
      start,
      size,
      largest_size(shape, start),
    )
  }
}

proof fn rows_stay(
  shape: Shape,
  buffer: ListedBuffer,
  colors: Colors,
  start: Int,
  size: Int,
  larger: Int,
) {
  require size <= larger
  claim if has_rows(shape, buffer, colors, start, size) {
    has_rows(shape, buffer, colors, start, larger)
  }
}
