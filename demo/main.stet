// A trading loop that updates a price, adds to an order book and writes a log entry on each tick.
// It prints the groups' colors, and the conflicts that the loop has with and without them.

import random
import ../coloring { Arena, Block, BufferGroup, ListedBuffer, Region, Shape }
import ../conflicts { Simulation }

const price_size = 16
const order_size = 32
const entry_size = 128

const table_size = 8192
const book_size = 4096

// The 256 KiB log is longer than any group's colors, so it's a buffer.
const entry_count = 2048

// These are positions in the list of blocks, and in the list of buffers.
const table_block = 0
const book_block = 1
const log_buffer = 0

fn main() {
  shape = Shape.new(capacity: 32 * 1024, line_size: 64)
  entries = ListedBuffer { record_size: entry_size, count: entry_count, least_per_page: 32 }
  groups = [
    BufferGroup { name: "prices", heat: :hot, is_exclusive: true, blocks: [table_size] },
    BufferGroup { name: "orders", heat: :hot, is_exclusive: true, blocks: [book_size] },
    BufferGroup { name: "log", heat: :bulk, buffers: [entries] },
  ]

  var memory = List.filled(512 * 1024, u8(0))
  var arena = Arena.with_buffers(shape, groups, Region { size: memory.size })
  var blocks = List<Block>()
  for group in groups {
    id = arena.group(group.name)
    for size in group.blocks { blocks.push(arena.allocate(id, size)) }
    colors = arena.colors(id)
    Console.print("{group.name} has colors {colors.first} to {colors.first + colors.count - 1}")
  }

  buffers = [arena.allocate_buffer(arena.group("log"), entry_size, entry_count)]

  var simulation = Simulation.new(arena, blocks, buffers), rng = random.new(1)
  for tick in 0..20_000 {
    writes = [
      (table_block, rng.below(table_size / price_size) * price_size, price_size),
      (book_block, rng.below(book_size / order_size) * order_size, order_size),
    ]

    for (index, offset, size) in writes {
      edit bytes = memory[blocks[index].offset..blocks[index].end()]
      bytes.store_le64(offset, u64(tick))
      simulation.touch(index, offset, size)
    }

    entry = tick % entry_count
    memory.store_le64(buffers[log_buffer].offset_of(entry), u64(tick))
    simulation.touch_record(log_buffer, entry, 0, entry_size)
  }

  Console.print("\n{simulation.report}")
}
