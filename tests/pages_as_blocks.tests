// One arena gets buffers. Its twin gets their pages as blocks, cut by hand, and never sees a call
// that's refused. They have to agree on every offset and every count.

import coloring { Arena, Block, Buffer, Group, Heat, OutsideBuffer, Region, Shape }
import conflicts { Simulation }
import random

data Setting { shape: Shape, groups: List<Group>, region: Region }

// Half of the regions have several bands of 64 rows, which a hot block's search goes by.
fn random_setting(edit rng: random.Rng) -> Setting {
  line_size = [1, 8, 64][rng.below(3)]
  row_size = [6, 13, 16, 40][rng.below(4)] * line_size
  groups = List.filled_by(rng.between(1, 2), at => Group {
    name: "g{at}",
    heat: Heat.all[rng.below(2)],
    is_exclusive: rng.below(2) == 0,
    blocks: [rng.below(3 * line_size)],
  })

  size = rng.between(2 * row_size, [8, 200][rng.below(2)] * row_size)
  region = Region { start: rng.below(3 * row_size), size }
  Setting { shape: Shape.new(row_size, line_size), groups, region }
}

// The twin's calls so far.
type Call = allocate(Text, Size) | free(Size)

type Twin { arena: Arena, blocks: List<Block> = [], calls: List<Call> = [] }

fn Twin.after(setting: Setting, calls: [Call]) -> Twin {
  var twin = Twin { arena: Arena.new(setting.shape, setting.groups, setting.region) }
  for call in calls { twin.make(call) }
  twin
}

fn Twin.make(edit self, call: Call) {
  match call {
    :allocate(name, size) => @blocks.push(@arena.allocate(@arena.group(name), size))
    :free(offset) => {
      at = @blocks.find_where(block => block.offset == offset) else panic("the block is live")
      @arena.free(@blocks.swap_remove(at))
    }
  }

  @calls.push(call)
}

// Returns the blocks' offsets. If one has no room, the twin is made again without any of them.
fn Twin.allocate_all(edit self, setting: Setting, name: Str, sizes: [Size]) -> List<Size>? {
  before = @calls.size
  for size in sizes {
    @make(:allocate(name, size)) catch :no_room {
      self = Twin.after(setting, @calls[..before])
      return none
    }
  }

  @blocks.last_items(sizes.size).map(block => block.offset)
}

// Adds records to a page until the next wouldn't fit.
fn cut_into_pages(record_size: Size, count: Size, longest: Size) -> List<Size> {
  var sizes: List<Size> = [0]
  for _ in 0..count {
    if sizes[sizes.size - 1] + record_size > longest { sizes.push(0) }
    sizes[sizes.size - 1] += record_size
  }

  sizes
}

fn expect_pages(buffer: Buffer, offsets: [Size], sizes: [Size]) {
  expect buffer.page_count() == sizes.size
  var record = 0
  for index, offset in offsets {
    expect (buffer.page(index).offset, buffer.page(index).size) == (offset, sizes[index])
    for at in offset..offset + sizes[index] by buffer.record_size {
      expect buffer.offset_of(record) == at
      record += 1
    }
  }

  expect buffer.count == record
  expect buffer.offset_of(record) fails OutsideBuffer {}
}

test "pages go where blocks would, and a refusal changes no later answer" (seed: u32) {
  set_time_limit(120s)
  var rng = random.new(seed)
  setting = random_setting(edit rng)
  rows = setting.region.size / (setting.shape.sets * setting.shape.line_size)
  var arena = Arena.new(setting.shape, setting.groups, setting.region)
  var twin = Twin.after(setting, []), buffers = List<Buffer>()

  for _ in 0..20 {
    if buffers.size > 0 and rng.below(5) == 0 {
      buffer = buffers.swap_remove(rng.below(buffers.size))
      for index in 0..buffer.page_count() { twin.make(:free(buffer.page(index).offset)) }
      arena.free_buffer(buffer)
    }

    name = setting.groups[rng.below(setting.groups.size)].name
    group = arena.group(name)
    longest = arena.longest_block(group)
    size = rng.between(1, longest)
    if rng.below(2) == 0 {
      if twin.allocate_all(setting, name, [size]) is some(offsets) {
        expect arena.allocate(group, size).offset == offsets[0]
      } else {
        expect arena.allocate(group, size) fails :no_room
      }

      continue
    }

    count = rng.between(1, rng.between(1, rows + 3) * (longest / size))
    sizes = cut_into_pages(size, count, longest)
    if twin.allocate_all(setting, name, sizes) is some(offsets) {
      buffer = arena.allocate_buffer(group, size, count)
      expect_pages(buffer, offsets, sizes)
      buffers.push(buffer)
    } else {
      expect arena.allocate_buffer(group, size, count) fails :no_room
    }
  }
}

test "a buffer's accesses count as its pages' would, after the other blocks" (seed: u32) {
  var rng = random.new(seed)
  drawn = random_setting(edit rng)
  size = 20 * drawn.shape.sets * drawn.shape.line_size
  setting = Setting { ..drawn, region: Region { ..drawn.region, size } }
  var arena = Arena.new(setting.shape, setting.groups, setting.region)
  var twin = Twin.after(setting, []), blocks = List<Block>(), buffers = List<Buffer>()

  for _ in 0..rng.below(4) {
    name = setting.groups[rng.below(setting.groups.size)].name
    block_size = rng.between(1, arena.longest_block(arena.group(name)))
    blocks.push(arena.allocate(arena.group(name), block_size))
    twin.make(:allocate(name, block_size))
  }

  // For each record of each buffer, this has the twin's block that it's in, and its offset there.
  var homes = List<List<(Size, Size)>>()
  for index in 0..rng.between(1, 3) {
    name = setting.groups[rng.below(setting.groups.size)].name
    longest = arena.longest_block(arena.group(name))
    record_size = rng.between(1, rng.between(1, longest))
    count = rng.between(1, 4 * (longest / record_size))
    buffers.push(arena.allocate_buffer(arena.group(name), record_size, count))
    homes.push([])
    for page_size in cut_into_pages(record_size, count, longest) {
      for at in 0..page_size by record_size { homes[index].push((twin.blocks.size, at)) }
      twin.make(:allocate(name, page_size))
    }
  }

  var simulation = Simulation.new(arena, blocks, buffers)
  var by_hand = Simulation.new(twin.arena, twin.blocks)
  for _ in 0..30 {
    index = rng.below(buffers.size)
    match rng.below(5) {
      0 => for at in 0..blocks.size {
        simulation.touch_all(at)
        by_hand.touch_all(at)
      }
      1 => {
        simulation.touch_buffer(index)
        for (page, at) in homes[index] {
          if at == 0 { by_hand.touch_all(page) }
        }
      }
      else => {
        (record, offset) = (rng.below(buffers[index].count), rng.below(buffers[index].record_size))
        length = rng.between(0, buffers[index].record_size - offset)
        simulation.touch_record(index, record, offset, length)
        (page, at) = homes[index][record]
        by_hand.touch(page, at + offset, length)
      }
    }

    expect simulation.report.groups == by_hand.report.groups
  }
}
