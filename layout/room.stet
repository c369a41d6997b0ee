// Checks that an empty region has a place for each group's longest block, and rows for each of its
// buffers.

import ../pools/hot_pool { max_lines }
import ./division { Colors, Division, BufferGroup }
import ./listed_buffer { ListedBuffer }
import ./shape { Shape }

// `group` is the first that has no place. `least_size` is the smallest size, from the same start,
// in which every group would have one. It may be past the limits on a region.
pub data RegionTooSmall { group: Text, least_size: Int }

pub RegionTooSmall is Shown {
  fn text(self) -> Text {
    "the region has no place for the longest block of {@group}, "
      + "and needs {@least_size} bytes to have one for every group"
  }
}

// `group` is the first that lists a buffer whose rows no region at this start could have.
pub data BufferTooLarge { group: Text }

pub BufferTooLarge is Shown {
  fn text(self) -> Text {
    "a buffer of {@group} needs more rows than a region can have"
  }
}

// A group that lists no blocks, or only empty ones, still needs a line.
pub spec fn lines_needed(shape: Shape, group: BufferGroup) -> Int {
  (max(group.blocks.max() else 0, 1) + shape.line_size - 1) / shape.line_size
}

// Whether `lines` lines from `first` on have these colors, without wrapping around, and don't begin
// before the address `start`.
pub spec fn is_run(shape: Shape, colors: Colors, start: Int, first: Int, lines: Int) -> Bool {
  first >= 0
    and colors.first <= first % shape.sets <= colors.first + colors.count - lines
    and start <= first * shape.line_size
}

pub spec fn has_place(
  shape: Shape,
  group: BufferGroup,
  colors: Colors,
  start: Int,
  size: Int,
) -> Bool {
  opaque

  lines = lines_needed(shape, group)
  any first: Int {
    is_run(shape, colors, start, first, lines) and (first + lines) * shape.line_size <= start + size
  }
}

// Whether each of the first `count` groups has a place in `size` bytes at `start`.
pub spec fn have_places(
  shape: Shape,
  groups: [BufferGroup],
  plan: Division,
  count: Int,
  start: Int,
  size: Int,
) -> Bool {
  require plan.is_for(shape, groups), count <= groups.size

  every at in 0..count {
    has_place(shape, groups[at], plan.zones[plan.zone_of[at]].colors, start, size)
  }
}

// Whether it names the first group that has no place, and gives the least size in which all do.
pub spec fn is_right_refusal(
  refusal: RegionTooSmall,
  shape: Shape,
  groups: [BufferGroup],
  plan: Division,
  start: Int,
  size: Int,
) -> Bool {
  require plan.is_for(shape, groups)

  (any at in 0..groups.size {
    refusal.group == groups[at].name
      and have_places(shape, groups, plan, at, start, size)
      and not have_places(shape, groups, plan, at + 1, start, size)
  })
    and every other: Int {
      have_places(shape, groups, plan, groups.size, start, other) == (other >= refusal.least_size)
    }
}

// Refuses a buffer that has too few rows even in the largest region at `start`.
pub fn check_buffer_limits(shape: Shape, groups: [BufferGroup], plan: Division, start: Size)
    fails BufferTooLarge {
  largest = min(i128((1 << 56) - start), i128(max_lines + 1) * shape.line_size - 1)
  for at, group in groups {
    if size_for_buffers(shape, group, plan.colors_of(at), start) > largest {
      fail BufferTooLarge { group: group.name }
    }
  }
}

// Call `check_buffer_limits` first, or the least size may not fit in an Int.
pub fn check_room(shape: Shape, groups: [BufferGroup], plan: Division, start: Size, size: Size)
    fails RegionTooSmall {
  proved require plan.is_for(shape, groups)
  claim succeeds == have_places(shape, groups, plan, groups.size, start, size)
  claim if fails RegionTooSmall(refusal) {
    is_right_refusal(refusal, shape, groups, plan, start, size)
  }

  needs = List.filled_by(groups.size, at => {
    (group, colors) = (groups[at], plan.colors_of(at))
    for_buffers = Int(size_for_buffers(shape, group, colors, start))
    max(size_needed(shape, group, colors, start), for_buffers)
  })

  at = needs.find_where(need => need > size) else return
  prove have_places(shape, groups, plan, at, start, size)
    and not have_places(shape, groups, plan, at + 1, start, size)
  fail RegionTooSmall {
    group: groups[at].name,
    least_size: needs.max() else panic("there's a group"),
  }
}

// Returns how far it is from `start` to the end of the first place for the group's longest block.
fn size_needed(shape: Shape, group: BufferGroup, colors: Colors, start: Size) -> Int {
  proved require colors.first + colors.count <= shape.sets
    and division.fits(shape, group.blocks, colors.count)
  claim never panics
  claim every size: Int {
    has_place(shape, group, colors, start, size) == (size >= result)
  }

  lines = shape.lines_in(max(group.blocks.max() else 0, 1))
  prove 1 <= lines <= colors.count and lines == lines_needed(shape, group)
  (first_place(shape, colors, start, lines) + lines) * shape.line_size - start
}

// Returns the least size that has the rows for any one of the group's buffers, or 0 if none needs
// any.
fn size_for_buffers(shape: Shape, group: BufferGroup, colors: Colors, start: Size) -> i128 {
  var size: i128 = 0
  for buffer in group.buffers {
    if not buffer.is_empty() {
      size = max(size, size_for_rows(shape, buffer, colors, start))
    }
  }

  size
}

// Returns how far it is from `start` to the end of a place for the buffer's first page, in the last
// of as many rows as it has pages.
fn size_for_rows(shape: Shape, buffer: ListedBuffer, colors: Colors, start: Size) -> i128 {
  per_page = colors.count * shape.line_size / buffer.record_size
  pages = buffer.count.ceil_div(per_page)
  lines = shape.lines_in(min(per_page, buffer.count) * buffer.record_size)

  // Only the region's first row can begin partway through the colors.
  first = i128(first_place(shape, colors, start, lines))
  last = if pages == 1 {
    first
  } else {
    (first / shape.sets + pages - 1) * shape.sets + colors.first
  }

  (last + lines) * shape.line_size - start
}

// Returns the first line, from the address `start` on, at which `lines` lines have these colors.
fn first_place(shape: Shape, colors: Colors, start: Size, lines: Size) -> Int {
  proved require colors.first + colors.count <= shape.sets and 1 <= lines <= colors.count
  claim never panics
  claim is_run(shape, colors, start, result, lines)
  claim every other: Int {
    if is_run(shape, colors, start, other, lines) { result <= other }
  }

  (row, first_color) = shape.row_and_color(shape.lines_in(start))
  color = max(first_color, colors.first)
  if color + lines <= colors.first + colors.count {
    row * shape.sets + color
  } else {
    (row + 1) * shape.sets + colors.first
  }
}
