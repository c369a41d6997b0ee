// A trading loop that updates a price, adds to an order book and writes a log entry on each tick.
// It prints the groups' colors, and the conflicts that the loop has with and without them.

import random
import ../coloring { Arena, Block, Group, Region, Shape }
import ../conflicts { Simulation }

const price_size = 16
const order_size = 32
const entry_size = 128

const table_size = 8192
const book_size = 4096

// A block can't be longer than its group's colors, so the 256 KiB log is made of pages.
const page_size = 4096
const page_count = 64

// These are the blocks' positions in the list.
const table_block = 0
const book_block = 1
const first_page_block = 2

fn main() {
  shape = Shape.new(capacity: 32 * 1024, line_size: 64)
  groups = [
    Group { name: "prices", heat: :hot, is_exclusive: true, blocks: [table_size] },
    Group { name: "orders", heat: :hot, is_exclusive: true, blocks: [book_size] },
    Group { name: "log", heat: :bulk, blocks: List.filled(page_count, Size(page_size)) },
  ]

  var memory = List.filled(512 * 1024, u8(0))
  var arena = Arena.new(shape, groups, Region { size: memory.size })
  var blocks = List<Block>()
  for group in groups {
    id = arena.group(group.name)
    for size in group.blocks { blocks.push(arena.allocate(id, size)) }
    colors = arena.colors(id)
    Console.print("{group.name} has colors {colors.first} to {colors.first + colors.count - 1}")
  }

  var simulation = Simulation.new(arena, blocks), rng = random.new(1)
  for tick in 0..20_000 {
    logged = tick * entry_size % (page_count * page_size)
    writes = [
      (table_block, rng.below(table_size / price_size) * price_size, price_size),
      (book_block, rng.below(book_size / order_size) * order_size, order_size),
      (first_page_block + logged / page_size, logged % page_size, entry_size),
    ]

    for (index, offset, size) in writes {
      edit bytes = memory[blocks[index].offset..blocks[index].end()]
      bytes.store_le64(offset, u64(tick))
      simulation.touch(index, offset, size)
    }
  }

  Console.print("\n{simulation.report}")
}
