// No claim says which groups `Arena.new` accepts, or that it and the simulation don't panic. This
// tries them with every line size, and with addresses up to the last.

import coloring {
  Arena, Block, BufferGroup, Group, Heat, ListedBuffer, Region, RegionTooSmall, Shape,
}
import conflicts { Simulation, Tally }
import random
import ./desk { size_for }

const top = 1 << 56

// Returns a number up to 2^bits, which is often at or next to a power of two.
fn edgy(edit rng: random.Rng, bits: Int) -> Size {
  power = 1 << rng.below(min(bits, 56) + 1)
  near = if rng.below(2) == 0 { power + rng.between(-1, 1) } else { rng.below(power) }
  min(near, 1 << min(bits, 56))
}

// Groups that may share colors need them once, for the longest block among them.
fn colors_needed(groups: [Group], line_size: Int) -> Int {
  var longest = Map<Text, Int>()
  for group in groups {
    edit lines =
      longest.get_or_insert(if group.is_exclusive { group.name } else { group.heat.name }, 1)
    for size in group.blocks { lines = max(lines, size.ceil_div(line_size)) }
  }

  longest.values().sum()
}

// Goes through the blocks twice. The second time, a line misses if any other has its set.
fn expect_simulated(arena: Arena, blocks: [Block]) {
  (line_size, sets) = (arena.shape.line_size, arena.shape.sets)
  colored = blocks.flat_map(block => List.filled_by(block.size.ceil_div(line_size), line => {
    (block.address / line_size + line) % sets
  }))

  var simulation = Simulation.new(arena, blocks)
  for index in 0..blocks.size { simulation.touch_all(index) }
  for index, block in blocks { simulation.touch(index, 0, block.size) }

  expect simulation.report.total() == Tally {
    name: "total",
    accesses: 2 * colored.size,
    colored_conflicts: colored.count(set => colored.count(other => other == set) > 1),
    plain_conflicts: (2 * (colored.size - sets)).clamp(0, colored.size),
  }
}

fn expect_usable(take arena: Arena, groups: [Group]) {
  for group in groups {
    id = arena.group(group.name)
    for wanted in group.blocks + [1] { arena.free(arena.allocate(id, max(wanted, 1))) }
  }

  var blocks = List<Block>()
  for group in groups {
    id = arena.group(group.name)
    for wanted in group.blocks + [arena.longest_block(id)] {
      blocks.push(arena.allocate(id, max(wanted, 1)) catch :no_room { continue })
    }
  }

  expect_simulated(arena, blocks)
  for block in take blocks { arena.free(block) }
}

test "an arena is made exactly when its groups and region fit, and can be simulated" (seed: u32) {
  var rng = random.new(seed)
  line_bits = rng.below(57)
  line_size = 1 << line_bits
  shape = Shape.new(max(edgy(edit rng, min(56 - line_bits, 7)), 1) * line_size, line_size)
  groups = List.filled_by(rng.between(1, 4), at => Group {
    name: "g{at}",
    heat: Heat.all[rng.below(2)],
    is_exclusive: rng.below(2) == 0,
    blocks: List.filled_by(rng.below(3), _ => edgy(edit rng, line_bits + 3)),
  })

  size = edgy(edit rng, line_bits + 12)
  last_start = top - size
  for start in [0, edgy(edit rng, 56), last_start, min(last_start + 1, top)] {
    if start > last_start or colors_needed(groups, line_size) > shape.sets {
      expect Arena.new(shape, groups, Region { start, size }) fails
      expect not (Arena.new(shape, groups, Region { start, size }) fails RegionTooSmall { .. })
      continue
    }

    // The colors don't depend on the region, so they're taken from a whole row.
    ample = Arena.new(shape, groups, Region { size: shape.sets * line_size })
    needs = groups.map(group => {
      colors = ample.colors(ample.group(group.name))
      size_for(shape, colors, start, max(group.blocks.max() else 0, 1), rows: 1)
    })

    least = needs.max() else panic("there's a group")
    for tried in [size, least - 1, least].filter(tried => start + tried <= top) {
      region = Region { start, size: tried }
      if needs.find_where(need => need > tried) is some(at) {
        expect Arena.new(shape, groups, region) fails RegionTooSmall(refusal)
          and refusal == RegionTooSmall { group: groups[at].name, least_size: least }
      } else {
        expect_usable(Arena.new(shape, groups, region), groups)
      }
    }
  }
}

test "no listed size panics, and nor does any request for a buffer" (seed: u32) {
  var rng = random.new(seed)
  line_bits = rng.below(57)
  line_size = 1 << line_bits
  shape = Shape.new(max(edgy(edit rng, min(56 - line_bits, 7)), 1) * line_size, line_size)
  groups = List.filled_by(rng.between(1, 3), at => BufferGroup {
    name: "g{at}",
    heat: Heat.all[rng.below(2)],
    is_exclusive: rng.below(2) == 0,
    buffers: List.filled_by(rng.below(3), _ => ListedBuffer {
      record_size: edgy(edit rng, [line_bits + 3, 56][rng.below(2)]),
      count: edgy(edit rng, [8, 56][rng.below(2)]),
      least_per_page: edgy(edit rng, [1, 56][rng.below(2)]),
    }),
  })

  size = edgy(edit rng, line_bits + 14)
  for start in [0, edgy(edit rng, 56), top - size] {
    // The other tests say which failure is right.
    var arena = Arena.with_buffers(shape, groups, Region { start, size }) catch _ { continue }
    for group in groups {
      id = arena.group(group.name)
      for listed in group.buffers.filter(buffer => buffer.record_size > 0 and buffer.count > 0) {
        arena.free_buffer(arena.allocate_buffer(id, listed.record_size, listed.count))
      }

      (record_size, count) = (edgy(edit rng, line_bits + 8), edgy(edit rng, 56))
      buffer = arena.allocate_buffer(id, record_size, count) catch _ { continue }
      expect buffer.offset_of(count - 1) + record_size <= size
      arena.free_buffer(buffer)
    }
  }
}
