// How much region a group's buffers need, and that they can then be allocated.

import coloring {
  Arena, BufferGroup, BufferTooLarge, Colors, Heat, ListedBuffer, OutsideBuffer, Region,
  RegionTooLarge, RegionTooSmall, Shape,
}
import random
import ./desk { cache, size_for }

const top = 1 << 56

fn open(groups: [BufferGroup], size: Size, start: Size = 0) -> Arena {
  Arena.with_buffers(cache(), groups, Region { start, size })
}

fn table_and_log(least_per_page: Size) -> List<BufferGroup> {
  prices = ListedBuffer { record_size: 16, count: 512 }
  log = ListedBuffer { record_size: 128, count: 8192, least_per_page }
  [
    BufferGroup { name: "prices", heat: :hot, is_exclusive: true, buffers: [prices] },
    BufferGroup { name: "log", heat: :bulk, buffers: [log] },
  ]
}

test "a region needs a row for each page of a table, and of a log" {
  for (size, group) in [(11_263, "prices"), (11_264, "log"), (4_194_303, "log")] {
    expect open(table_and_log(8), size) fails RegionTooSmall(refusal)
      and refusal == RegionTooSmall { group, least_size: 4_194_304 }
  }

  var arena = open(table_and_log(8), 4_194_304)
  expect arena.colors(arena.group("prices")) == Colors { first: 0, count: 48 }
  expect arena.colors(arena.group("log")) == Colors { first: 48, count: 16 }

  prices = arena.allocate_buffer(arena.group("prices"), record_size: 16, count: 512)
  expect prices.page_count() == 3
  for index, size in [3072, 3072, 2048] {
    expect prices.page(index).size == size and prices.page(index).offset % 4096 == 0
  }

  log = arena.allocate_buffer(arena.group("log"), record_size: 128, count: 8192)
  expect log.page_count() == 1024
  expect (log.offset_of(0), log.offset_of(9), log.offset_of(8191)) == (3072, 7296, 4_194_176)
  expect log.offset_of(8192) fails OutsideBuffer {}
}

test "the message for a region that's too small suits a group that only lists a buffer" {
  expect open(table_and_log(8), 4_194_303) fails RegionTooSmall(refusal)
    and "{refusal}"
      == "the region is too small for a block or a buffer of log, and needs 4194304 bytes to suit every group"
}

test "a log that asks for no least page gives way to the table, and needs more rows" {
  var groups = table_and_log(0)
  if each(false, true) {
    groups[1].buffers = [ListedBuffer { record_size: 128, count: 8192 }]
  }

  expect open(groups, 33_554_431) fails RegionTooSmall { group: "log", least_size: 33_554_432 }

  arena = open(groups, 33_554_432)
  expect arena.colors(arena.group("log")) == Colors { first: 62, count: 2 }
}

fn only(
  record_size: Size,
  count: Size,
  least_per_page: Size = 1,
  name: Str = "all",
) -> BufferGroup {
  BufferGroup { name, heat: :bulk, buffers: [ListedBuffer { record_size, count, least_per_page }] }
}

test "a first row counts only if it has a place for the first page" {
  expect open([only(4096, 3)], 16_319, start: 64) fails RegionTooSmall {
    group: "all",
    least_size: 16_320,
  }

  var arena = open([only(4096, 3)], 16_320, start: 64)
  buffer = arena.allocate_buffer(arena.group("all"), record_size: 4096, count: 3)
  for record, offset in [4032, 8128, 12_224] { expect buffer.offset_of(record) == offset }

  // A full page of these leaves 17 colors over, so the first row does count.
  expect open([only(3000, 3)], 0, start: 64) fails RegionTooSmall {
    group: "all",
    least_size: 11_136,
  }
}

test "a listed buffer may be empty, or ask for more to a page than it has" {
  expect open([only(record_size: 100_000, count: 0)], 64) succeeds
  expect open([only(record_size: 0, count: 100_000)], 64) succeeds
  expect open([only(record_size: 32, count: 2, least_per_page: 1000)], 64) succeeds
}

test "a least page that's longer than the cache's colors fails as a block does" {
  block = BufferGroup { name: "all", heat: :bulk, blocks: [4097] }
  for group in [block, only(4097, 1), only(64, 100, least_per_page: 65), only(top, top, top)] {
    expect open([group], 64) fails :block_too_long("all")
  }
}

test "a buffer whose rows would need a region past the limits has a failure of its own" {
  expect open([only(4096, top)], 64) fails BufferTooLarge { group: "all" }
  expect "{BufferTooLarge { group: "all" }}"
    == "a buffer of all needs more rows than a region can have"

  // A region has fewer than 2^32 lines, and the last of these rows can do without one.
  expect open([only(4096, 1 << 26)], 64) fails BufferTooLarge { group: "all" }
  expect open([only(4032, 1 << 26)], 64) fails RegionTooSmall {
    group: "all",
    least_size: 0x3f_ffff_ffc0,
  }

  // It also has to end by 2^56.
  expect open([only(4096, 3)], 64, start: top - 8192) fails BufferTooLarge { group: "all" }
  expect open([only(4096, 2)], 64, start: top - 8192) fails RegionTooSmall {
    group: "all",
    least_size: 8192,
  }
}

test "BufferTooLarge names the first group at fault, and only comes before RegionTooSmall" {
  (small, huge) = (only(4096, 2, name: "small"), only(4096, top, name: "huge"))
  expect open([small, huge, only(1, top)], 0) fails BufferTooLarge { group: "huge" }
  expect open([huge, huge], 0) fails :repeated_name("huge")
  expect open([huge, only(4097, 1)], 0) fails :block_too_long("all")
  expect open([huge, BufferGroup { ..small, heat: :hot }], 0) fails :too_few_colors(128)
  expect open([huge], top) fails RegionTooLarge {}
}

fn size_for_group(arena: Arena, group: BufferGroup, start: Size) -> Int {
  id = arena.group(group.name)
  colors = arena.colors(id)
  var size = size_for(arena.shape, colors, start, max(group.blocks.max() else 0, 1), 1)
  for buffer in group.buffers {
    if buffer.record_size == 0 or buffer.count == 0 { continue }
    per_page = min(arena.longest_block(id) / buffer.record_size, buffer.count)
    expect per_page >= min(buffer.least_per_page, buffer.count)
    pages = buffer.count.ceil_div(per_page)
    size = max(size, size_for(arena.shape, colors, start, per_page * buffer.record_size, pages))
  }

  size
}

test "the least size is that of a search, and any one listed buffer fits in it" (seed: u32) {
  var rng = random.new(seed)
  line_size = [1, 8, 64, 1 << 40][rng.below(4)]
  row_size = [24, 25, 32][rng.below(3)] * line_size
  shape = Shape.new(row_size, line_size)
  groups = List.filled_by(rng.between(1, 4), at => BufferGroup {
    name: "g{at}",
    heat: Heat.all[rng.below(2)],
    is_exclusive: rng.below(2) == 0,
    blocks: List.filled_by(rng.below(2), _ => Size(rng.below(3 * line_size))),
    buffers: List.filled_by(rng.below(3), _ => ListedBuffer {
      record_size: rng.between(0, 2 * line_size),
      count: rng.below([4, 70][rng.below(2)]),
      least_per_page: rng.below(4),
    }),
  })

  // The colors don't depend on the region, so they're taken from one that's ample.
  ample = Arena.with_buffers(shape, groups, Region { size: 70 * row_size })
  start = rng.below(3 * row_size)
  needs = groups.map(group => size_for_group(ample, group, start))
  least = needs.max() else panic("there's a group")
  for size in [rng.below(least), least - 1] {
    at = needs.find_where(need => need > size) else panic("it's less than one of them")
    expect Arena.with_buffers(shape, groups, Region { start, size }) fails RegionTooSmall(refusal)
      and refusal == RegionTooSmall { group: groups[at].name, least_size: least }
  }

  var arena = Arena.with_buffers(shape, groups, Region { start, size: least })
  for group in groups {
    for listed in group.buffers.filter(buffer => buffer.record_size > 0 and buffer.count > 0) {
      id = arena.group(group.name)
      arena.free_buffer(arena.allocate_buffer(id, listed.record_size, listed.count))
    }
  }
}
