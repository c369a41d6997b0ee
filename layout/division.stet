// Divides a cache's colors among groups of blocks.
//
// The colors are cut into zones, each a run of neighbors, so that a block of several lines can lie
// within one. An exclusive group has a zone to itself. The other hot groups share one zone, and the
// other bulk groups share another.

import ./listed_buffer { ListedBuffer }
import ./shape { Shape, Width }

pub type Heat = hot | bulk

// `blocks` has the size in bytes of each block that the group expects to hold at once. They and its
// `buffers` decide how many colors it gets, and don't limit what it may allocate later.
pub data BufferGroup {
  name: Text,
  heat: Heat,
  is_exclusive: Bool = false,
  blocks: List<Size> = [],
  buffers: List<ListedBuffer> = [],
}

// The colors from `first` up to, but not including, `first + count`.
pub data Colors { first: Size, count: Width }

pub fn Colors.has(self, color: Int) -> Bool { @first <= color and color - @first < @count }

pub data Zone { heat: Heat, colors: Colors }

// `zone_of` has an index into `zones` for each group.
pub data Division { zones: List<Zone>, zone_of: List<Size> }

pub type GroupError = no_groups | repeated_name(Text) | block_too_long(Text) | too_few_colors(Int)

pub GroupError is Shown {
  fn text(self) -> Text {
    match self {
      :no_groups => "there has to be at least one group"
      :repeated_name(name) => "two groups are named {name}"
      :block_too_long(name) => "a block of {name} has more lines than the cache has colors"
      :too_few_colors(needed) =>
        "the groups' longest blocks need {needed} colors, which is too many"
    }
  }
}

// What a zone's groups expect to hold, in lines. Even a zone with no blocks asks for one line.
data Demand { heat: Heat, longest: Width, total: i128 }

pub spec fn must_be_apart(a: BufferGroup, b: BufferGroup) -> Bool {
  a.is_exclusive or b.is_exclusive or a.heat != b.heat
}

pub spec fn Colors.is_apart_from(self, other: Colors) -> Bool {
  @first + @count <= other.first or other.first + other.count <= @first
}

pub fn Division.colors_of(self, group: Size) -> Colors { @zones[@zone_of[group]].colors }

// Whether each group has colors in the cache, and enough for any block or least page that it lists.
pub spec fn Division.is_for(self, shape: Shape, groups: [BufferGroup]) -> Bool {
  @zone_of.size == groups.size and every at in 0..groups.size {
    @zones.get(@zone_of[at]) is some(zone)
      and zone.colors.first + zone.colors.count <= shape.sets
      and fits(shape, groups[at].blocks, zone.colors.count)
      and fits_pages(shape, groups[at].buffers, zone.colors.count)
  }
}

pub spec fn have_distinct_names(groups: [BufferGroup]) -> Bool {
  every a in 0..groups.size {
    every b in 0..a { groups[a].name != groups[b].name }
  }
}

pub fn divide(shape: Shape, groups: [BufferGroup]) -> Division fails GroupError {
  claim if succeeds { have_distinct_names(groups) }
  claim if succeeds { result.zone_of.size == groups.size }
  claim if succeeds {
    every zone in result.zones { zone.colors.first + zone.colors.count <= shape.sets }
  }

  claim if succeeds {
    every zone in result.zone_of { zone < result.zones.size }
  }

  claim if succeeds {
    every a in 0..groups.size {
      every b in 0..a {
        if must_be_apart(groups[a], groups[b]) {
          result.colors_of(a).is_apart_from(result.colors_of(b))
        }
      }
    }
  }

  claim if succeeds {
    every a in 0..groups.size { result.zones[result.zone_of[a]].heat == groups[a].heat }
  }

  claim if succeeds {
    every a in 0..result.zones.size {
      every b in 0..a { result.zones[a].colors.is_apart_from(result.zones[b].colors) }
    }
  }

  claim if succeeds {
    every a in 0..groups.size { fits(shape, groups[a].blocks, result.colors_of(a).count) }
  }

  claim if succeeds {
    every a in 0..groups.size {
      fits_pages(shape, groups[a].buffers, result.colors_of(a).count)
    }
  }

  check_groups(shape, groups)
  zone_of = assign_zones(groups)
  demands = demands_of(shape, groups, zone_of)
  Division { zones: lay_out(demands, widths_for(demands, shape.sets)), zone_of }
}

fn check_groups(shape: Shape, groups: [BufferGroup]) fails GroupError {
  claim if succeeds { have_distinct_names(groups) }

  if groups.is_empty() { fail :no_groups }
  var names = Set<Text>()
  for group in groups {
    if not names.add(group.name) { fail :repeated_name(group.name) }
    if group.blocks.any(size => shape.lines_in(size) > shape.sets)
        or group.buffers.any(buffer => buffer.least_page_size() > shape.sets * shape.line_size) {
      fail :block_too_long(group.name)
    }
  }
}

// Returns each group's zone. Zones are numbered in the order of their first groups.
fn assign_zones(groups: [BufferGroup]) -> List<Size> {
  claim result.size == groups.size
  claim every a in 0..groups.size {
    every b in 0..a {
      if must_be_apart(groups[a], groups[b]) { result[a] != result[b] }
    }
  }

  var zone_of = List<Size>(), shared_zones = Map<Heat, Size>(), zone_count: Size = 0
  for at, group in groups {
    invariant zone_of.size == at and every zone in zone_of { zone < zone_count }
    invariant every heat, zone in shared_zones {
      zone < zone_count and every a in 0..at {
        if zone_of[a] == zone { groups[a].heat == heat and not groups[a].is_exclusive }
      }
    }

    invariant if shared_zones.get(:hot) is some(zone) { shared_zones.get(:bulk) != zone }

    if not group.is_exclusive and shared_zones.get(group.heat) is some(zone) {
      zone_of.push(zone)
    } else {
      if not group.is_exclusive { shared_zones[group.heat] = zone_count }
      zone_of.push(zone_count)
      zone_count += 1
    }
  }

  zone_of
}

// Whether none of these blocks is too long for that many colors.
pub spec fn fits(shape: Shape, blocks: [Size], colors: Int) -> Bool {
  every size in blocks { size <= colors * shape.line_size }
}

// Whether that many colors allow each of these buffers its least records to a page.
pub spec fn fits_pages(shape: Shape, buffers: [ListedBuffer], colors: Int) -> Bool {
  every buffer in buffers {
    buffer.least_records() * buffer.record_size <= colors * shape.line_size
  }
}

fn demands_of(shape: Shape, groups: [BufferGroup], zone_of: [Size]) -> List<Demand> {
  claim every zone in zone_of[..groups.size] { zone < result.size }
  claim every zone, demand in result {
    any at in 0..groups.size { zone_of[at] == zone and groups[at].heat == demand.heat }
  }

  claim every at in 0..groups.size { fits(shape, groups[at].blocks, result[zone_of[at]].longest) }
  claim every at in 0..groups.size {
    fits_pages(shape, groups[at].buffers, result[zone_of[at]].longest)
  }

  var demands = List<Demand>()
  for at, group in groups {
    if zone_of[at] == demands.size {
      demands.push(Demand { heat: group.heat, longest: 1, total: 0 })
    }

    edit demand = demands[zone_of[at]]
    spec longest_before = demand.longest
    for done, size in group.blocks {
      invariant demand.longest >= longest_before
        and fits(shape, group.blocks[..done], demand.longest)

      demand.longest = max(demand.longest, shape.lines_in(size))
      demand.total += shape.lines_in(size)
    }

    spec longest_block = demand.longest
    for done, buffer in group.buffers {
      invariant demand.longest >= longest_block
        and fits_pages(shape, group.buffers[..done], demand.longest)

      demand.longest = max(demand.longest, shape.lines_in(Int(buffer.least_page_size())))
      demand.total += buffer.total_lines(shape)
    }
  }

  for edit demand in demands { demand.total = max(demand.total, 1) }
  demands
}

// Every zone first gets enough colors for its longest block. Hot zones then get a color for each of
// their other lines, as far as the colors go. Bulk zones share what remains, or if there are none,
// the hot ones do.
fn widths_for(demands: [Demand], sets: Width) -> List<Int> fails GroupError {
  require demands.all(demand => demand.longest <= demand.total)
  claim if succeeds { result.size == demands.size }
  claim if succeeds {
    every at in 0..demands.size { result[at] >= demands[at].longest }
  }

  claim if succeeds and demands.size > 0 { result.sum() == sets }

  needed = demands.sum(demand => demand.longest)
  if needed > sets { fail :too_few_colors(needed) }
  var widths = demands.map(demand => Int(demand.longest))

  wishes =
    demands.map(demand => if demand.heat is :hot { demand.total - demand.longest } else { 0 })
  granted = Int(min(wishes.sum(), sets - needed))
  if granted > 0 { share_out(edit widths, granted, wishes) }

  heir: Heat = if demands.any(demand => demand.heat is :bulk) { :bulk } else { :hot }
  weights = demands.map(demand => if demand.heat == heir { demand.total } else { 0 })
  share_out(edit widths, sets - needed - granted, weights)
  widths
}

// Adds `colors` to the widths, in proportion to the weights. Rounding the running total, and not
// each share, means that the shares add up exactly.
fn share_out(edit widths: [Int], colors: Int, weights: [i128]) {
  require widths.size == weights.size
  proved require colors >= 0 and every weight in weights { weight >= 0 }
  claim every at in 0..widths.size { widths[at] >= (old widths)[at] }
  claim if weights.size > 0 { widths.sum() == (old widths).sum() + colors }

  whole = weights.sum()
  if whole <= 0 { panic("some zone has a weight") }
  var weight_so_far: i128 = 0, given = 0
  for at, weight in weights {
    invariant weight_so_far == weights[..at].sum() and widths.sum() == (old widths).sum() + given
    invariant if at > 0 and weight_so_far == whole { given == colors }
    invariant given * whole <= colors * weight_so_far

    weight_so_far += weight
    share = i128(colors).mul_div(weight_so_far, whole, :floor)
    due = Int(share else panic("a share is at most the whole"))
    widths[at] += due - given
    given = due
  }
}

fn lay_out(demands: [Demand], widths: [Int]) -> List<Zone> {
  require widths.size == demands.size
  claim result.size == demands.size and every at, zone in result { zone.heat == demands[at].heat }
  claim every at, zone in result { zone.colors.count == widths[at] }
  claim every zone in result { zone.colors.first + zone.colors.count <= widths.sum() }
  claim every a in 0..result.size {
    every b in 0..a {
      result[b].colors.first + result[b].colors.count <= result[a].colors.first
    }
  }

  var zones = List<Zone>(), first = 0
  for at, demand in demands {
    zones.push(Zone { heat: demand.heat, colors: Colors { first, count: widths[at] } })
    first += widths[at]
  }

  zones
}
