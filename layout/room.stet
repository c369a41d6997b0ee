// Checks that an empty region has a place for each group's longest block, and rows for each of its
// buffers.

part specs/room, proofs/room

import ./division { Colors, Division, BufferGroup }
import ./listed_buffer { ListedBuffer }
import ./shape { Shape, lines_of, max_lines }

// `group` is the first that has no place. `least_size` is the smallest size, from the same start,
// in which every group would have one. It may be past the limits on a region.
pub data RegionTooSmall { group: Text, least_size: Int }

pub RegionTooSmall is Shown {
  fn text(self) -> Text {
    "the region is too small for a block or a buffer of {@group}, "
      + "and needs {@least_size} bytes to suit every group"
  }
}

// `group` is the first that lists a buffer whose rows no region at this start could have.
pub data BufferTooLarge { group: Text }

pub BufferTooLarge is Shown {
  fn text(self) -> Text {
    "a buffer of {@group} needs more rows than a region can have"
  }
}

// Refuses a buffer that has too few rows even in the largest region at `start`.
pub fn check_buffer_limits(shape: Shape, groups: [BufferGroup], plan: Division, start: Size)
    fails BufferTooLarge {
  proved require plan.is_for(shape, groups)
  claim never panics
  claim succeeds == are_within_limits(shape, groups, plan, groups.size, start)
  claim if fails BufferTooLarge(refusal) {
    names_first_too_large(refusal, shape, groups, plan, start)
  }

  largest = min(i128((1 << 56) - start), i128(max_lines + 1) * shape.line_size - 1)
  for at, group in groups {
    if end_of_furthest_buffer(shape, group, plan.colors_of(at), start) > largest {
      fail BufferTooLarge { group: group.name }
    }
  }
}

// It comes after `check_buffer_limits`, so the least size fits in an Int.
pub fn check_room(shape: Shape, groups: [BufferGroup], plan: Division, start: Size, size: Size)
    fails RegionTooSmall {
  proved require plan.is_for(shape, groups)
    and are_within_limits(shape, groups, plan, groups.size, start)
  claim never panics
  claim succeeds == have_places(shape, groups, plan, groups.size, start, size)
  claim if fails RegionTooSmall(refusal) {
    is_right_refusal(refusal, shape, groups, plan, start, size)
  }

  needs = List.filled_by(groups.size, at => {
    (group, colors) = (groups[at], plan.colors_of(at))
    for_buffers = Int(end_of_furthest_buffer(shape, group, colors, start))
    max(end_of_longest_block(shape, group, colors, start), for_buffers)
  })

  at = needs.find_where(need => need > size) else return
  prove have_places(shape, groups, plan, at, start, size)
    and not have_places(shape, groups, plan, at + 1, start, size)
  fail RegionTooSmall {
    group: groups[at].name,
    least_size: needs.max() else panic("there's a group"),
  }
}

// Returns how far it is from `start` to the end of the first place for the group's longest block.
fn end_of_longest_block(shape: Shape, group: BufferGroup, colors: Colors, start: Size) -> Int {
  proved require colors.first + colors.count <= shape.sets
    and division.fits(shape, group.blocks, colors.count)
  claim never panics
  claim every size: Int {
    has_place(shape, group, colors, start, size) == (size >= result)
  }

  lines = shape.lines_in(max(group.blocks.max() else 0, 1))
  (first_place(shape, colors, start, lines) + lines) * shape.line_size - start
}

// Returns the least size that has the rows for any one of the group's buffers, or 0 if none needs
// any.
fn end_of_furthest_buffer(shape: Shape, group: BufferGroup, colors: Colors, start: Size) -> i128 {
  proved require colors.first + colors.count <= shape.sets
    and division.fits_pages(shape, group.buffers, colors.count)
  claim never panics
  claim result >= 0
  claim every size: Int {
    if size >= 0 {
      has_all_rows(shape, group, colors, start, size) == (size >= result)
    }
  }

  var least: i128 = 0
  for buffer in group.buffers {
    if not buffer.is_empty() {
      least = max(least, end_of_last_page(shape, buffer, colors, start))
    }
  }

  least
}

// Returns how far it is from `start` to the end of a place for the buffer's first page, in the last
// of as many rows as it has pages.
fn end_of_last_page(shape: Shape, buffer: ListedBuffer, colors: Colors, start: Size) -> i128 {
  proved require colors.first + colors.count <= shape.sets
    and buffer.has_bytes()
    and buffer.record_size <= colors.count * shape.line_size
  claim never panics
  claim every size: Int {
    has_rows(shape, buffer, colors, start, size) == (size >= result)
  }

  per_page = colors.count * shape.line_size / buffer.record_size
  pages = buffer.count.ceil_div(per_page)
  lines = shape.lines_in(min(per_page, buffer.count) * buffer.record_size)

  // Only the region's first row can begin partway through the colors.
  first = i128(first_place(shape, colors, start, lines))
  last = if pages == 1 {
    first
  } else {
    (first / shape.sets + pages - 1) * shape.sets + colors.first
  }

  prove every size: Int {
    has_rows(shape, buffer, colors, start, size)
      == ((last + lines) * shape.line_size <= start + size)
  } by {
    rows_end_at(shape, colors, start, size, Int(first), lines, pages)
  }

  prove pages <= 1 << 56 and 0 <= last <= first + pages * shape.sets
  (last + lines) * shape.line_size - start
}

// Returns the first line, from the address `start` on, at which `lines` lines have these colors.
fn first_place(shape: Shape, colors: Colors, start: Size, lines: Size) -> Int {
  proved require colors.first + colors.count <= shape.sets and 1 <= lines <= colors.count
  claim never panics
  claim is_first_run(shape, colors, start, result, lines)
  claim result * shape.line_size < start + 2 * shape.sets * shape.line_size

  (row, first_color) = shape.row_and_color(shape.lines_in(start))
  color = max(first_color, colors.first)
  if color + lines <= colors.first + colors.count {
    row * shape.sets + color
  } else {
    (row + 1) * shape.sets + colors.first
  }
}
