// In these tests a line is one byte, so a block's size is also its number of lines.
fn cache_of(sets: Size) -> Shape { Shape.new(sets, 1) }

fn own(name: Str, heat: Heat, blocks: [Size]) -> BufferGroup {
  BufferGroup { name, heat, is_exclusive: true, blocks }
}

fn common(name: Str, heat: Heat, blocks: [Size]) -> BufferGroup {
  BufferGroup { name, heat, blocks }
}

// Returns each group's first color and number of colors.
fn runs(sets: Size, groups: [BufferGroup]) -> List<(Int, Int)> {
  division = divide(cache_of(sets), groups)
  division.zone_of.map(zone => {
    colors = division.zones[zone].colors
    (Int(colors.first), Int(colors.count))
  })
}

test "a hot group gets a color for each line, and bulk data gets the rest" {
  groups = [own("prices", :hot, [8, 8]), own("orders", :hot, [4]), common("log", :bulk, [2])]
  expect runs(64, groups) == [(0, 16), (16, 4), (20, 44)]
}

test "groups that aren't exclusive share a zone with others of their heat" {
  groups = [
    common("a", :hot, [3]),
    common("b", :bulk, [1]),
    own("c", :hot, [2]),
    common("d", :hot, [4]),
    common("e", :bulk, [1]),
  ]

  expect runs(16, groups) == [(0, 7), (7, 7), (14, 2), (0, 7), (7, 7)]
}

test "bulk zones share what remains in proportion to their data" {
  expect runs(22, [own("a", :bulk, [1]), own("b", :bulk, [1, 1, 1])]) == [(0, 6), (6, 16)]
}

test "hot zones get the spare colors if there's no bulk data" {
  expect runs(16, [own("a", :hot, [1]), own("b", :hot, [3])]) == [(0, 4), (4, 12)]
}

test "when colors are short, each zone still fits its longest block" {
  groups = [own("a", :hot, [2, 2, 2, 2, 2]), own("b", :hot, [4, 4]), common("log", :bulk, [4, 4])]
  expect runs(16, groups) == [(0, 6), (6, 6), (12, 4)]
}

test "a group that lists no blocks still has a color" {
  expect runs(4, [own("a", :hot, []), own("b", :hot, [0]), own("c", :bulk, [])])
    == [(0, 1), (1, 1), (2, 2)]
}

test "groups that can't be given colors are refused" {
  expect runs(8, []) fails :no_groups
  expect runs(8, [own("a", :hot, [1]), common("a", :bulk, [1])]) fails :repeated_name("a")
  expect runs(8, [own("a", :bulk, [1, 9])]) fails :block_too_long("a")
  expect runs(8, [own("a", :bulk, [1 << 56, 1 << 56])]) fails :block_too_long("a")
  expect runs(8, [own("a", :hot, [5]), common("b", :bulk, [4])]) fails :too_few_colors(9)
  expect runs(8, [own("a", :hot, [4]), common("b", :bulk, [4])]) == [(0, 4), (4, 4)]
}

type FewLines = Int where 0 <= it <= 9
type FewSets = Int where 9 <= it <= 200
data Wanted { heat: Heat, is_exclusive: Bool, blocks: List<FewLines> }

fn may_share(a: BufferGroup, b: BufferGroup) -> Bool {
  a.name == b.name or (a.heat == b.heat and not a.is_exclusive and not b.is_exclusive)
}

test "any groups get colors by the rules" (sets: FewSets, first: Wanted, others: List<Wanted>) {
  wanted = [first] + others
  groups = List.filled_by(wanted.size, at => BufferGroup {
    name: "g{at}",
    heat: wanted[at].heat,
    is_exclusive: wanted[at].is_exclusive,
    blocks: wanted[at].blocks.map(lines => Size(lines)),
  })

  // `least` fits each zone's longest block, and `ample` also fits all hot blocks side by side.
  var least = 0, ample = 0, zone_lines = List<Int>()
  for at, group in groups {
    blocks = groups.filter(other => may_share(group, other)).flat_map(other => other.blocks)
    longest = max(1, blocks.max() else 0)
    zone_lines.push(max(1, blocks.sum()))
    if groups[..at].any(other => may_share(group, other)) { continue }
    least += longest
    ample += if group.heat is :hot { zone_lines[at] } else { longest }
  }

  if least > sets {
    expect divide(cache_of(sets), groups) fails :too_few_colors(_)
    return
  }

  division = divide(cache_of(sets), groups)
  colors = division.zone_of.map(zone => division.zones[zone].colors)
  expect every color in 0..sets { colors.any(run => run.has(color)) }
  for at, group in groups {
    expect division.zones[division.zone_of[at]].heat == group.heat
    expect colors[at].first + colors[at].count <= sets
    expect group.blocks.all(lines => lines <= colors[at].count)
    if group.heat is :hot and ample <= sets { expect colors[at].count >= zone_lines[at] }
    for other in 0..at {
      overlap = colors[at].has(colors[other].first) or colors[other].has(colors[at].first)
      expect overlap == may_share(group, groups[other])
    }
  }
}

fn listing(name: Str, heat: Heat, buffers: [ListedBuffer]) -> BufferGroup {
  BufferGroup { name, heat, is_exclusive: true, buffers }
}

test "a buffer's least records count as a block, but add nothing to its total" {
  (least, width) = each((0, 2), (1, 2), (3, 6), (5, 10), (1000, 10))
  buffer = ListedBuffer { record_size: 2, count: 5, least_per_page: least }
  expect runs(16, [own("a", :hot, List.filled(20, Size(1))), listing("b", :bulk, [buffer])])
    == [(0, 16 - width), (16 - width, width)]
  expect runs(16, [listing("a", :hot, [buffer]), own("b", :bulk, [])]) == [(0, 10), (10, 6)]
}

test "each buffer's bytes are rounded up to lines once" {
  buffers = List.filled(2, ListedBuffer { record_size: 10, count: 13 })
  groups = [BufferGroup { name: "a", heat: :hot, blocks: [1], buffers }, own("b", :bulk, [])]
  expect divide(Shape.new(1024, 64), groups).colors_of(0).count == 1 + 3 + 3
}

test "an empty buffer counts for nothing" {
  (record_size, count) = each((0, 0), (0, 1 << 56), (1 << 56, 0))
  buffer = ListedBuffer { record_size, count, least_per_page: each(0, 1, 1 << 56) }
  expect runs(4, [listing("a", :hot, [buffer]), own("b", :bulk, [])]) == [(0, 1), (1, 3)]
}

test "least records that can't be given colors fail as a block does" {
  top = 1 << 56
  for (record_size, count, least_per_page) in [(9, 1, 1), (3, 5, 3), (top, top, top)] {
    buffer = ListedBuffer { record_size, count, least_per_page }
    expect runs(8, [listing("a", :bulk, [buffer])]) fails :block_too_long("a")
  }

  buffer = ListedBuffer { record_size: 2, count: 5, least_per_page: 2 }
  expect runs(8, [own("a", :hot, [5]), listing("b", :bulk, [buffer])]) fails :too_few_colors(9)
}

test "totals that are too large for an Int are still shared in proportion" {
  huge = ListedBuffer { record_size: 1 << 22, count: 1 << 56 }
  heat = each(Heat.hot, Heat.bulk)
  groups = [listing("a", heat, [huge, huge, huge]), listing("b", heat, [huge])]
  expect runs(1 << 24, groups) == [(0, 10 << 20), (10 << 20, 6 << 20)]
}
