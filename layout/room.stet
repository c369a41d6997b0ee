// Checks that an empty region has a place for each group's longest block.

import ./division { Colors, Division, BufferGroup }
import ./shape { Shape }

// `group` is the first that has no place. `least_size` is the smallest size, from the same start,
// in which every group would have one. It may be past the limits on a region.
pub data RegionTooSmall { group: Text, least_size: Int }

pub RegionTooSmall is Shown {
  fn text(self) -> Text {
    "the region has no place for the longest block of {@group}, "
      + "and needs {@least_size} bytes to have one for every group"
  }
}

// A group that lists no blocks, or only empty ones, still needs a line.
pub spec fn lines_needed(shape: Shape, group: BufferGroup) -> Int {
  (max(group.blocks.max() else 0, 1) + shape.line_size - 1) / shape.line_size
}

// Whether `lines` lines from `first` on have these colors, without wrapping around, and don't begin
// before the address `start`.
pub spec fn is_run(shape: Shape, colors: Colors, start: Int, first: Int, lines: Int) -> Bool {
  first >= 0
    and colors.first <= first % shape.sets <= colors.first + colors.count - lines
    and start <= first * shape.line_size
}

pub spec fn has_place(
  shape: Shape,
  group: BufferGroup,
  colors: Colors,
  start: Int,
  size: Int,
) -> Bool {
  opaque

  lines = lines_needed(shape, group)
  any first: Int {
    is_run(shape, colors, start, first, lines) and (first + lines) * shape.line_size <= start + size
  }
}

// Whether each of the first `count` groups has a place in `size` bytes at `start`.
pub spec fn have_places(
  shape: Shape,
  groups: [BufferGroup],
  plan: Division,
  count: Int,
  start: Int,
  size: Int,
) -> Bool {
  require plan.is_for(shape, groups), count <= groups.size

  every at in 0..count {
    has_place(shape, groups[at], plan.zones[plan.zone_of[at]].colors, start, size)
  }
}

// Whether it names the first group that has no place, and gives the least size in which all do.
pub spec fn is_right_refusal(
  refusal: RegionTooSmall,
  shape: Shape,
  groups: [BufferGroup],
  plan: Division,
  start: Int,
  size: Int,
) -> Bool {
  require plan.is_for(shape, groups)

  (any at in 0..groups.size {
    refusal.group == groups[at].name
      and have_places(shape, groups, plan, at, start, size)
      and not have_places(shape, groups, plan, at + 1, start, size)
  })
    and every other: Int {
      have_places(shape, groups, plan, groups.size, start, other) == (other >= refusal.least_size)
    }
}

pub fn check_room(shape: Shape, groups: [BufferGroup], plan: Division, start: Size, size: Size)
    fails RegionTooSmall {
  proved require plan.is_for(shape, groups)
  claim succeeds == have_places(shape, groups, plan, groups.size, start, size)
  claim if fails RegionTooSmall(refusal) {
    is_right_refusal(refusal, shape, groups, plan, start, size)
  }

  needs =
    List.filled_by(groups.size, at => size_needed(shape, groups[at], plan.colors_of(at), start))
  at = needs.find_where(need => need > size) else return
  prove have_places(shape, groups, plan, at, start, size)
    and not have_places(shape, groups, plan, at + 1, start, size)
  fail RegionTooSmall {
    group: groups[at].name,
    least_size: needs.max() else panic("there's a group"),
  }
}

// Returns how far it is from `start` to the end of the first place for the group's longest block.
fn size_needed(shape: Shape, group: BufferGroup, colors: Colors, start: Size) -> Int {
  proved require colors.first + colors.count <= shape.sets
    and division.fits(shape, group.blocks, colors.count)
  claim never panics
  claim every size: Int {
    has_place(shape, group, colors, start, size) == (size >= result)
  }

  lines = shape.lines_in(max(group.blocks.max() else 0, 1))
  (row, first_color) = shape.row_and_color(shape.lines_in(start))
  color = max(first_color, colors.first)
  first = if color + lines <= colors.first + colors.count {
    row * shape.sets + color
  } else {
    (row + 1) * shape.sets + colors.first
  }

  // The block could go at `first`, and nowhere earlier.
  prove 1 <= lines <= colors.count and lines == lines_needed(shape, group)
  prove is_run(shape, colors, start, first, lines)
  prove every other: Int {
    if is_run(shape, colors, start, other, lines) { first <= other }
  }

  (first + lines) * shape.line_size - start
}
