// Checks that an empty region has a place for each group's longest block, and rows for each of its
// buffers.

import ./division { Colors, Division, BufferGroup }
import ./listed_buffer { ListedBuffer }
import ./shape { Shape, lines_of, max_lines }

// `group` is the first that has no place. `least_size` is the smallest size, from the same start,
// in which every group would have one. It may be past the limits on a region.
pub data RegionTooSmall { group: Text, least_size: Int }

pub RegionTooSmall is Shown {
  fn text(self) -> Text {
    "the region is too small for a block or a buffer of {@group}, "
      + "and needs {@least_size} bytes to suit every group"
  }
}

// `group` is the first that lists a buffer whose rows no region at this start could have.
pub data BufferTooLarge { group: Text }

pub BufferTooLarge is Shown {
  fn text(self) -> Text {
    "a buffer of {@group} needs more rows than a region can have"
  }
}

// A group that lists no blocks, or only empty ones, still needs a line.
pub spec fn lines_needed(shape: Shape, group: BufferGroup) -> Int {
  lines_of(shape, max(group.blocks.max() else 0, 1))
}

// Whether `lines` lines from `first` on have these colors, without wrapping around, and don't begin
// before the address `start`.
pub spec fn is_run(shape: Shape, colors: Colors, start: Int, first: Int, lines: Int) -> Bool {
  first >= 0
    and colors.first <= first % shape.sets <= colors.first + colors.count - lines
    and start <= first * shape.line_size
}

pub spec fn has_place(
  shape: Shape,
  group: BufferGroup,
  colors: Colors,
  start: Int,
  size: Int,
) -> Bool {
  opaque

  lines = lines_needed(shape, group)
  any first: Int {
    is_run(shape, colors, start, first, lines) and (first + lines) * shape.line_size <= start + size
  }
}

// Whether a row of `sets` lines has a place for `lines` lines. Rows count from address 0.
pub spec fn row_has_place(
  shape: Shape,
  colors: Colors,
  start: Int,
  size: Int,
  row: Int,
  lines: Int,
) -> Bool {
  opaque

  any first in row * shape.sets..(row + 1) * shape.sets {
    is_run(shape, colors, start, first, lines) and (first + lines) * shape.line_size <= start + size
  }
}

// These two are for records that aren't empty, in pages of at most `longest` bytes.
pub spec fn pages_needed(record_size: Int, count: Int, longest: Int) -> Int {
  require 1 <= record_size <= longest

  (count + longest / record_size - 1) / (longest / record_size)
}

pub spec fn first_page_lines(shape: Shape, record_size: Int, count: Int, longest: Int) -> Int {
  require 1 <= record_size <= longest

  // Users' proofs need this to be spelled out. See `lines_of`.
  (min(longest / record_size, count) * record_size + shape.line_size - 1) / shape.line_size
}

// Whether there's a place for the buffer's first page in as many rows as it has pages. In an empty
// region, the rows that have one follow each other.
pub spec fn has_rows(
  shape: Shape,
  buffer: ListedBuffer,
  colors: Colors,
  start: Int,
  size: Int,
) -> Bool {
  opaque

  if not buffer.has_bytes() { return true }
  longest = colors.count * shape.line_size
  if buffer.record_size > longest { return false }
  lines = first_page_lines(shape, buffer.record_size, buffer.count, longest)
  any from: Int {
    every row in from..from + pages_needed(buffer.record_size, buffer.count, longest) {
      row_has_place(shape, colors, start, size, row, lines)
    }
  }
}

pub spec fn has_all_rows(
  shape: Shape,
  group: BufferGroup,
  colors: Colors,
  start: Int,
  size: Int,
) -> Bool {
  every buffer in group.buffers { has_rows(shape, buffer, colors, start, size) }
}

// The size of the largest region at `start` that's within the limits.
pub spec fn largest_size(shape: Shape, start: Int) -> Int {
  min((1 << 56) - start, (max_lines + 1) * shape.line_size - 1)
}

// Whether the buffers of the first `count` groups would each have their rows in that region.
pub spec fn are_within_limits(
  shape: Shape,
  groups: [BufferGroup],
  plan: Division,
  count: Int,
  start: Int,
) -> Bool {
  require plan.is_for(shape, groups), count <= groups.size

  every at in 0..count {
    has_all_rows(
      shape,
      groups[at],
      plan.zones[plan.zone_of[at]].colors,
      start,
      largest_size(shape, start),
    )
  }
}

// Whether it names the first group that has a buffer which wouldn't.
pub spec fn names_first_too_large(
  refusal: BufferTooLarge,
  shape: Shape,
  groups: [BufferGroup],
  plan: Division,
  start: Int,
) -> Bool {
  require plan.is_for(shape, groups)

  any at in 0..groups.size {
    refusal.group == groups[at].name
      and are_within_limits(shape, groups, plan, at, start)
      and not are_within_limits(shape, groups, plan, at + 1, start)
  }
}

// Whether each of the first `count` groups has a place, and rows for its buffers, in `size` bytes
// at `start`.
pub spec fn have_places(
  shape: Shape,
  groups: [BufferGroup],
  plan: Division,
  count: Int,
  start: Int,
  size: Int,
) -> Bool {
  require plan.is_for(shape, groups), count <= groups.size

  every at in 0..count {
    has_place(shape, groups[at], plan.zones[plan.zone_of[at]].colors, start, size)
      and has_all_rows(shape, groups[at], plan.zones[plan.zone_of[at]].colors, start, size)
  }
}

// Whether it names the first group that has no place, and gives the least size in which all do.
pub spec fn is_right_refusal(
  refusal: RegionTooSmall,
  shape: Shape,
  groups: [BufferGroup],
  plan: Division,
  start: Int,
  size: Int,
) -> Bool {
  require plan.is_for(shape, groups)

  (any at in 0..groups.size {
    refusal.group == groups[at].name
      and have_places(shape, groups, plan, at, start, size)
      and not have_places(shape, groups, plan, at + 1, start, size)
  })
    and every other: Int {
      have_places(shape, groups, plan, groups.size, start, other) == (other >= refusal.least_size)
    }
}

// Refuses a buffer that has too few rows even in the largest region at `start`.
pub fn check_buffer_limits(shape: Shape, groups: [BufferGroup], plan: Division, start: Size)
    fails BufferTooLarge {
  proved require plan.is_for(shape, groups)
  claim never panics
  claim succeeds == are_within_limits(shape, groups, plan, groups.size, start)
  claim if fails BufferTooLarge(refusal) {
    names_first_too_large(refusal, shape, groups, plan, start)
  }

  largest = min(i128((1 << 56) - start), i128(max_lines + 1) * shape.line_size - 1)
  for at, group in groups {
    if size_for_buffers(shape, group, plan.colors_of(at), start) > largest {
      fail BufferTooLarge { group: group.name }
    }
  }
}

// It comes after `check_buffer_limits`, so the least size fits in an Int.
pub fn check_room(shape: Shape, groups: [BufferGroup], plan: Division, start: Size, size: Size)
    fails RegionTooSmall {
  proved require plan.is_for(shape, groups)
    and are_within_limits(shape, groups, plan, groups.size, start)
  claim never panics
  claim succeeds == have_places(shape, groups, plan, groups.size, start, size)
  claim if fails RegionTooSmall(refusal) {
    is_right_refusal(refusal, shape, groups, plan, start, size)
  }

  needs = List.filled_by(groups.size, at => {
    (group, colors) = (groups[at], plan.colors_of(at))
    for_buffers = Int(size_for_buffers(shape, group, colors, start))
    max(size_needed(shape, group, colors, start), for_buffers)
  })

  at = needs.find_where(need => need > size) else return
  prove have_places(shape, groups, plan, at, start, size)
    and not have_places(shape, groups, plan, at + 1, start, size)
  fail RegionTooSmall {
    group: groups[at].name,
    least_size: needs.max() else panic("there's a group"),
  }
}

// Returns how far it is from `start` to the end of the first place for the group's longest block.
fn size_needed(shape: Shape, group: BufferGroup, colors: Colors, start: Size) -> Int {
  proved require colors.first + colors.count <= shape.sets
    and division.fits(shape, group.blocks, colors.count)
  claim never panics
  claim every size: Int {
    has_place(shape, group, colors, start, size) == (size >= result)
  }

  lines = shape.lines_in(max(group.blocks.max() else 0, 1))
  (first_place(shape, colors, start, lines) + lines) * shape.line_size - start
}

// Returns the least size that has the rows for any one of the group's buffers, or 0 if none needs
// any.
fn size_for_buffers(shape: Shape, group: BufferGroup, colors: Colors, start: Size) -> i128 {
  proved require colors.first + colors.count <= shape.sets
    and division.fits_pages(shape, group.buffers, colors.count)
  claim never panics
  claim result >= 0
  claim every size: Int {
    if size >= 0 {
      has_all_rows(shape, group, colors, start, size) == (size >= result)
    }
  }

  var least: i128 = 0
  for buffer in group.buffers {
    if not buffer.is_empty() {
      least = max(least, size_for_rows(shape, buffer, colors, start))
    }
  }

  least
}

// Returns how far it is from `start` to the end of a place for the buffer's first page, in the last
// of as many rows as it has pages.
fn size_for_rows(shape: Shape, buffer: ListedBuffer, colors: Colors, start: Size) -> i128 {
  proved require colors.first + colors.count <= shape.sets
    and buffer.has_bytes()
    and buffer.record_size <= colors.count * shape.line_size
  claim never panics
  claim every size: Int {
    has_rows(shape, buffer, colors, start, size) == (size >= result)
  }

  per_page = colors.count * shape.line_size / buffer.record_size
  pages = buffer.count.ceil_div(per_page)
  lines = shape.lines_in(min(per_page, buffer.count) * buffer.record_size)

  // Only the region's first row can begin partway through the colors.
  first = i128(first_place(shape, colors, start, lines))
  last = if pages == 1 {
    first
  } else {
    (first / shape.sets + pages - 1) * shape.sets + colors.first
  }

  prove every size: Int {
    has_rows(shape, buffer, colors, start, size)
      == ((last + lines) * shape.line_size <= start + size)
  } by {
    rows_end_at(shape, colors, start, size, Int(first), lines, pages)
  }

  prove pages <= 1 << 56 and 0 <= last <= first + pages * shape.sets
  (last + lines) * shape.line_size - start
}

// Returns the first line, from the address `start` on, at which `lines` lines have these colors.
fn first_place(shape: Shape, colors: Colors, start: Size, lines: Size) -> Int {
  proved require colors.first + colors.count <= shape.sets and 1 <= lines <= colors.count
  claim never panics
  claim is_first_run(shape, colors, start, result, lines)
  claim result * shape.line_size < start + 2 * shape.sets * shape.line_size

  (row, first_color) = shape.row_and_color(shape.lines_in(start))
  color = max(first_color, colors.first)
  if color + lines <= colors.first + colors.count {
    row * shape.sets + color
  } else {
    (row + 1) * shape.sets + colors.first
  }
}

spec fn is_first_run(shape: Shape, colors: Colors, start: Int, first: Int, lines: Int) -> Bool {
  is_run(shape, colors, start, first, lines)
    and every other in 0..first { not is_run(shape, colors, start, other, lines) }
}

// Where a row's first place is, given the region's, which isn't in a later row.
spec fn first_in_row(shape: Shape, colors: Colors, first: Int, row: Int) -> Int {
  if row == first / shape.sets { first } else { row * shape.sets + colors.first }
}

proof fn row_place_is(
  shape: Shape,
  colors: Colors,
  start: Int,
  size: Int,
  first: Int,
  lines: Int,
  row: Int,
) {
  require colors.first + colors.count <= shape.sets,
    lines >= 1,
    is_first_run(shape, colors, start, first, lines)

  spec line = first_in_row(shape, colors, first, row)
  claim row_has_place(shape, colors, start, size, row, lines)
    == (row >= first / shape.sets and (line + lines) * shape.line_size <= start + size)

  if row >= first / shape.sets { prove is_run(shape, colors, start, line, lines) }
}

// Some rows all have a place exactly when the earliest that could do.
proof fn rows_end_at(
  shape: Shape,
  colors: Colors,
  start: Int,
  size: Int,
  first: Int,
  lines: Int,
  rows: Int,
) {
  require colors.first + colors.count <= shape.sets,
    lines >= 1,
    rows >= 1,
    is_first_run(shape, colors, start, first, lines)

  require first <= Int.max_value()

  spec first_row = first / shape.sets
  spec last = first_in_row(shape, colors, first, first_row + rows - 1)
  claim (any from: Int {
    every row in from..from + rows { row_has_place(shape, colors, start, size, row, lines) }
  }) == ((last + lines) * shape.line_size <= start + size)

  if (last + lines) * shape.line_size <= start + size {
    prove every row in first_row..first_row + rows {
      row_has_place(shape, colors, start, size, row, lines)
    } by {
      row_place_is(shape, colors, start, size, first, lines, row)
    }

    prove any from: Int {
      from == first_row
        and every row in from..from + rows { row_has_place(shape, colors, start, size, row, lines) }
    }
  } else {
    prove every from: Int {
      not (row_has_place(shape, colors, start, size, from, lines)
        and row_has_place(shape, colors, start, size, from + rows - 1, lines))
    }
  }
}

// Buffers that have their rows in a region that's within the limits have them in the largest.
pub proof fn places_are_within_limits(
  shape: Shape,
  groups: [BufferGroup],
  plan: Division,
  start: Size,
  size: Size,
) {
  require plan.is_for(shape, groups), size <= largest_size(shape, start)
  claim if have_places(shape, groups, plan, groups.size, start, size) {
    are_within_limits(shape, groups, plan, groups.size, start)
  }

  prove every at in 0..groups.size {
    every buffer in groups[at].buffers {
      if has_rows(shape, buffer, plan.zones[plan.zone_of[at]].colors, start, size) {
        has_rows(
          shape,
          buffer,
          plan.zones[plan.zone_of[at]].colors,
          start,
          largest_size(shape, start),
        )
      }
    }
  } by {
    rows_stay(
      shape,
      buffer,
      plan.zones[plan.zone_of[at]].colors,
      start,
      size,
      largest_size(shape, start),
    )
  }
}

proof fn rows_stay(
  shape: Shape,
  buffer: ListedBuffer,
  colors: Colors,
  start: Int,
  size: Int,
  larger: Int,
) {
  require size <= larger
  claim if has_rows(shape, buffer, colors, start, size) {
    has_rows(shape, buffer, colors, start, larger)
  }
}
