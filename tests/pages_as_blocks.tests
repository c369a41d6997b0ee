// One arena gets buffers. Its twin gets their pages as blocks, cut by hand, and never sees a call
// that's refused. They have to agree on every offset.

import coloring { Arena, Block, Buffer, Group, Heat, OutsideBuffer, Region, Shape }
import random

data Setting { shape: Shape, groups: List<Group>, region: Region }

// Half of the regions have several bands of 64 rows, which a hot block's search goes by.
fn random_setting(edit rng: random.Rng) -> Setting {
  line_size = [1, 8, 64][rng.below(3)]
  row_size = [6, 13, 16, 40][rng.below(4)] * line_size
  groups = List.filled_by(rng.between(1, 2), at => Group {
    name: "g{at}",
    heat: Heat.all[rng.below(2)],
    is_exclusive: rng.below(2) == 0,
    blocks: [rng.below(3 * line_size)],
  })

  size = rng.between(2 * row_size, [8, 200][rng.below(2)] * row_size)
  region = Region { start: rng.below(3 * row_size), size }
  Setting { shape: Shape.new(row_size, line_size), groups, region }
}

// The twin's calls so far.
type Call = allocate(Text, Size) | free(Size)

type Twin { arena: Arena, blocks: List<Block> = [], calls: List<Call> = [] }

fn Twin.after(setting: Setting, calls: [Call]) -> Twin {
  var twin = Twin { arena: Arena.new(setting.shape, setting.groups, setting.region) }
  for call in calls { twin.make(call) }
  twin
}

fn Twin.make(edit self, call: Call) {
  match call {
    :allocate(name, size) => @blocks.push(@arena.allocate(@arena.group(name), size))
    :free(offset) => {
      at = @blocks.find_where(block => block.offset == offset) else panic("the block is live")
      @arena.free(@blocks.swap_remove(at))
    }
  }

  @calls.push(call)
}

// Returns the blocks' offsets. If one has no room, the twin is made again without any of them.
fn Twin.allocate_all(edit self, setting: Setting, name: Str, sizes: [Size]) -> List<Size>? {
  before = @calls.size
  for size in sizes {
    @make(:allocate(name, size)) catch :no_room {
      self = Twin.after(setting, @calls[..before])
      return none
    }
  }

  @blocks.last_items(sizes.size).map(block => block.offset)
}

// Adds records to a page until the next wouldn't fit.
fn cut_into_pages(record_size: Size, count: Size, longest: Size) -> List<Size> {
  var sizes: List<Size> = [0]
  for _ in 0..count {
    if sizes[sizes.size - 1] + record_size > longest { sizes.push(0) }
    sizes[sizes.size - 1] += record_size
  }

  sizes
}

fn expect_pages(buffer: Buffer, offsets: [Size], sizes: [Size]) {
  expect buffer.page_count() == sizes.size
  var record = 0
  for index, offset in offsets {
    expect (buffer.page(index).offset, buffer.page(index).size) == (offset, sizes[index])
    for at in offset..offset + sizes[index] by buffer.record_size {
      expect buffer.offset_of(record) == at
      record += 1
    }
  }

  expect buffer.count == record
  expect buffer.offset_of(record) fails OutsideBuffer {}
}

test "pages go where blocks would, and a refusal changes no later answer" (seed: u32) {
  set_time_limit(120s)
  var rng = random.new(seed)
  setting = random_setting(edit rng)
  rows = setting.region.size / (setting.shape.sets * setting.shape.line_size)
  var arena = Arena.new(setting.shape, setting.groups, setting.region)
  var twin = Twin.after(setting, []), buffers = List<Buffer>()

  for _ in 0..20 {
    if buffers.size > 0 and rng.below(5) == 0 {
      buffer = buffers.swap_remove(rng.below(buffers.size))
      for index in 0..buffer.page_count() { twin.make(:free(buffer.page(index).offset)) }
      arena.free_buffer(buffer)
    }

    name = setting.groups[rng.below(setting.groups.size)].name
    group = arena.group(name)
    longest = arena.longest_block(group)
    size = rng.between(1, longest)
    if rng.below(2) == 0 {
      if twin.allocate_all(setting, name, [size]) is some(offsets) {
        expect arena.allocate(group, size).offset == offsets[0]
      } else {
        expect arena.allocate(group, size) fails :no_room
      }

      continue
    }

    count = rng.between(1, rng.between(1, rows + 3) * (longest / size))
    sizes = cut_into_pages(size, count, longest)
    if twin.allocate_all(setting, name, sizes) is some(offsets) {
      buffer = arena.allocate_buffer(group, size, count)
      expect_pages(buffer, offsets, sizes)
      buffers.push(buffer)
    } else {
      expect arena.allocate_buffer(group, size, count) fails :no_room
    }
  }
}
