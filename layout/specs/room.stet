// What it means for an empty region to have room for a group, and for a refusal to be right.

part of room

// A group that lists no blocks, or only empty ones, still needs a line.
pub spec fn lines_needed(shape: Shape, group: BufferGroup) -> Int {
  lines_of(shape, max(group.blocks.max() else 0, 1))
}

// Whether `lines` lines from `first` on have these colors, without wrapping around, and don't begin
// before the address `start`.
pub spec fn is_run(shape: Shape, colors: Colors, start: Int, first: Int, lines: Int) -> Bool {
  first >= 0
    and colors.first <= first % shape.sets <= colors.first + colors.count - lines
    and start <= first * shape.line_size
}

pub spec fn has_place(
  shape: Shape,
  group: BufferGroup,
  colors: Colors,
  start: Int,
  size: Int,
) -> Bool {
  opaque

  lines = lines_needed(shape, group)
  any first: Int {
    is_run(shape, colors, start, first, lines) and (first + lines) * shape.line_size <= start + size
  }
}

// Whether a row of `sets` lines has a place for `lines` lines. Rows count from address 0.
pub spec fn row_has_place(
  shape: Shape,
  colors: Colors,
  start: Int,
  size: Int,
  row: Int,
  lines: Int,
) -> Bool {
  opaque

  any first in row * shape.sets..(row + 1) * shape.sets {
    is_run(shape, colors, start, first, lines) and (first + lines) * shape.line_size <= start + size
  }
}

// These two are for records that aren't empty, in pages of at most `longest` bytes.
pub spec fn pages_needed(record_size: Int, count: Int, longest: Int) -> Int {
  require 1 <= record_size <= longest

  (count + longest / record_size - 1) / (longest / record_size)
}

pub spec fn first_page_lines(shape: Shape, record_size: Int, count: Int, longest: Int) -> Int {
  require 1 <= record_size <= longest

  // Users' proofs need this to be spelled out. See `lines_of`.
  (min(longest / record_size, count) * record_size + shape.line_size - 1) / shape.line_size
}

// Whether there's a place for the buffer's first page in as many rows as it has pages. In an empty
// region, the rows that have one follow each other.
pub spec fn has_rows(
  shape: Shape,
  buffer: ListedBuffer,
  colors: Colors,
  start: Int,
  size: Int,
) -> Bool {
  opaque

  if not buffer.has_bytes() { return true }
  longest = colors.count * shape.line_size
  if buffer.record_size > longest { return false }
  lines = first_page_lines(shape, buffer.record_size, buffer.count, longest)
  any from: Int {
    every row in from..from + pages_needed(buffer.record_size, buffer.count, longest) {
      row_has_place(shape, colors, start, size, row, lines)
    }
  }
}

pub spec fn has_all_rows(
  shape: Shape,
  group: BufferGroup,
  colors: Colors,
  start: Int,
  size: Int,
) -> Bool {
  every buffer in group.buffers { has_rows(shape, buffer, colors, start, size) }
}

// The size of the largest region at `start` that's within the limits.
pub spec fn largest_size(shape: Shape, start: Int) -> Int {
  min((1 << 56) - start, (max_lines + 1) * shape.line_size - 1)
}

// Whether the buffers of the first `count` groups would each have their rows in that region.
pub spec fn are_within_limits(
  shape: Shape,
  groups: [BufferGroup],
  plan: Division,
  count: Int,
  start: Int,
) -> Bool {
  require plan.is_for(shape, groups), count <= groups.size

  every at in 0..count {
    has_all_rows(
      shape,
      groups[at],
      plan.zones[plan.zone_of[at]].colors,
      start,
      largest_size(shape, start),
    )
  }
}

// Whether it names the first group that has a buffer which wouldn't.
pub spec fn names_first_too_large(
  refusal: BufferTooLarge,
  shape: Shape,
  groups: [BufferGroup],
  plan: Division,
  start: Int,
) -> Bool {
  require plan.is_for(shape, groups)

  any at in 0..groups.size {
    refusal.group == groups[at].name
      and are_within_limits(shape, groups, plan, at, start)
      and not are_within_limits(shape, groups, plan, at + 1, start)
  }
}

// Whether each of the first `count` groups has a place, and rows for its buffers, in `size` bytes
// at `start`.
pub spec fn have_places(
  shape: Shape,
  groups: [BufferGroup],
  plan: Division,
  count: Int,
  start: Int,
  size: Int,
) -> Bool {
  require plan.is_for(shape, groups), count <= groups.size

  every at in 0..count {
    has_place(shape, groups[at], plan.zones[plan.zone_of[at]].colors, start, size)
      and has_all_rows(shape, groups[at], plan.zones[plan.zone_of[at]].colors, start, size)
  }
}

// Whether it names the first group that has no place, and gives the least size in which all do.
pub spec fn is_right_refusal(
  refusal: RegionTooSmall,
  shape: Shape,
  groups: [BufferGroup],
  plan: Division,
  start: Int,
  size: Int,
) -> Bool {
  require plan.is_for(shape, groups)

  (any at in 0..groups.size {
    refusal.group == groups[at].name
      and have_places(shape, groups, plan, at, start, size)
      and not have_places(shape, groups, plan, at + 1, start, size)
  })
    and every other: Int {
      have_places(shape, groups, plan, groups.size, start, other) == (other >= refusal.least_size)
    }
}
