// Times the arena in a small region and in a gigabyte, for the shapes of two real caches.

import random
import unicode
import ../coloring { Arena, Block, Group, GroupId, Heat, Region, Shape }

const rounds = 200_000

// The timed group gets half of the colors.
fn new_arena(shape: Shape, heat: Heat, region_size: Size) -> Arena {
  half = shape.sets / 2 * shape.line_size
  groups = [
    Group { name: "timed", heat, blocks: [half] },
    Group { name: "other", heat, is_exclusive: true, blocks: [half] },
  ]

  Arena.new(shape, groups, Region { size: region_size })
}

fn nanoseconds_each(start: MonotonicTime, count: Int) -> Text {
  ((Clock.monotonic() - start).float_seconds() * 1e9 / F64(count)).to_fixed(0)
}

// Frees a block and allocates one of another size, many times over. The list may end up shorter,
// since a nearly full region refuses some.
fn churn(edit arena: Arena, group: GroupId, edit blocks: List<Block>, sizes: [Size]) -> Text {
  var rng = random.new(2)
  start = Clock.monotonic()
  for round in 0..rounds {
    arena.free(blocks.swap_remove(rng.below(blocks.size)))
    blocks.push(arena.allocate(group, sizes[round % sizes.size]) catch :no_room { continue })
  }

  nanoseconds_each(start, rounds)
}

// Returns the times to churn 64 blocks, to fill the region, to churn it once it's full, and to
// refuse a block.
fn measure(shape: Shape, heat: Heat, region_size: Size) -> List<Text> {
  var rng = random.new(1), arena = new_arena(shape, heat, region_size), blocks = List<Block>()
  sizes = List.filled_by(4096, _ => Size(1 + rng.below(512)))
  group = arena.group("timed")
  for size in sizes[..64] { blocks.push(arena.allocate(group, size)) }
  light = churn(edit arena, group, edit blocks, sizes)

  // The list is made ready first, so that its page faults aren't timed.
  blocks.reserve(region_size / 256)
  start = Clock.monotonic()
  before = blocks.size
  loop {
    blocks.push(arena.allocate(group, sizes[blocks.size % sizes.size]) catch :no_room { break })
  }

  filling = nanoseconds_each(start, blocks.size - before)

  refusals_start = Clock.monotonic()
  var refusals = 0
  while refusals < 100 {
    blocks.push(arena.allocate(group, 512) catch :no_room {
      refusals += 1
      continue
    })
  }

  refusing = nanoseconds_each(refusals_start, refusals)
  [light, filling, churn(edit arena, group, edit blocks, sizes), refusing]
}

fn main() {
  var rows: List<List<Text>> = [["sets", "region", "heat", "64 live", "filling", "full", "refusal"]]
  for shape in [Shape.new(48 << 10, 64, ways: 12), Shape.new(2 << 20, 64, ways: 16)] {
    for megabytes in [16, 1024] {
      for heat in Heat.all {
        case: List<Text> = ["{shape.sets}", "{megabytes} MiB", heat.name]
        rows.push(case + measure(shape, heat, megabytes << 20))
      }
    }
  }

  Console.print(
    "Nanoseconds for blocks of 1 to 512 bytes. \"64 live\" and \"full\" include a free."
  )
  Console.print(unicode.format_table(rows, List.filled(7, unicode.Align.right)).trim_end())
}
