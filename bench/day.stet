// A trading day in a 256 MiB region, for the shapes of two real caches. It prints each day's
// report and a checksum of every address that was handed out, and logs how long each part took.

import random
import ../coloring { Arena, Block, Group, GroupId, Region, Shape }
import ../conflicts { Simulation }

const region_size = 256 << 20
const steps = 10_000_000
const accesses = 10_000_000

const opening_blocks = 300

// At this rate, the hot blocks reach their peak about halfway through the day.
const steps_per_extra_block = 16
const live_records = 50_000
const newest_count = 256
const price_size = 16

type Desk {
  arena: Arena,
  orders: GroupId,
  quotes: GroupId,
  log: GroupId,
  rng: random.Rng,
  hot: List<Block> = [],
  hot_lines: Int = 0,
  records: Deque<Block> = Deque(),
  // Where in `hot` the latest blocks went.
  newest: [Int; newest_count] = [0; newest_count],
  refusals: Int = 0,
  checksum: u64 = 0,
}

// The prices get an eighth of the colors, orders and quotes three eighths, and the log the rest.
fn Desk.new(shape: Shape) -> Desk {
  eighth = shape.sets / 8
  groups = [
    Group { name: "prices", heat: :hot, is_exclusive: true, blocks: [eighth * 64] },
    Group { name: "orders", heat: :hot, blocks: List.filled(eighth / 4, Size(512)) },
    Group { name: "quotes", heat: :hot, blocks: List.filled(eighth / 2, Size(128)) },
    Group { name: "log", heat: :bulk, blocks: [2048] },
  ]

  arena = Arena.new(shape, groups, Region { size: region_size })
  (orders, quotes, log) = (arena.group("orders"), arena.group("quotes"), arena.group("log"))
  Desk { arena, orders, quotes, log, rng: random.new(1) }
}

fn Desk.allocate(edit self, group: GroupId, size: Size) -> Block? {
  block = @arena.allocate(group, size) catch :no_room {
    @refusals += 1
    return none
  }

  @checksum = @checksum *% 1_000_003 +% u64(block.address)
  block
}

// One hot block in eight is a quote.
fn Desk.add_hot_block(edit self) {
  (group, least, most) = if @rng.below(8) == 0 { (@quotes, 64, 128) } else { (@orders, 32, 512) }
  block = @allocate(group, least + @rng.below(most - least + 1)) else return
  @hot_lines += block.size.ceil_div(64)
  @hot.push(block)
}

fn Desk.add_record(edit self) {
  if @records.size == live_records { @arena.free(@records.pop_front() else panic("it's full")) }
  @records.push_back(@allocate(@log, 64 + @rng.below(2048 - 64 + 1)) else return)
}

fn Desk.trade(edit self) {
  peak_lines = region_size / 64 * 3 / 8 * 9 / 10
  for _ in 0..opening_blocks { @add_hot_block() }

  for step in 0..steps {
    // The block that was added last moves into the gap.
    at = @rng.below(@hot.size)
    @newest[step % newest_count] = at
    block = @hot.swap_remove(at)
    @hot_lines -= block.size.ceil_div(64)
    @arena.free(block)

    @add_hot_block()
    if step % steps_per_extra_block == 0 and @hot_lines < peak_lines { @add_hot_block() }
    if step % 2 == 1 { @add_record() }
  }
}

// Half of the accesses read a price, four in ten a new order, and the rest any block at all.
fn Desk.close(edit self, take prices: Block) -> Simulation {
  newest_orders = @newest.filter(at => at < @hot.size and @hot[at].group == @orders)
  price_count = prices.size / price_size

  var blocks = replace(edit @hot, [])
  while @records.pop_front() is some(record) { blocks.push(record) }
  blocks.push(prices)

  var simulation = Simulation.new(@arena, blocks)
  for _ in 0..accesses {
    match @rng.below(10) {
      0..=4 => simulation.touch(blocks.size - 1, @rng.below(price_count) * price_size, price_size)
      5..=8 => simulation.touch_all(newest_orders[@rng.below(newest_orders.size)])
      else => simulation.touch_all(@rng.below(blocks.size))
    }
  }

  simulation
}

// Returns what happened, which doesn't depend on the machine.
fn run_day(shape: Shape) -> Text {
  opening = Clock.monotonic()
  var desk = Desk.new(shape)
  group = desk.arena.group("prices")
  prices = desk.arena.allocate(group, desk.arena.longest_block(group))
  desk.trade()
  summary = "{desk.hot.size} hot blocks, {desk.refusals} refusals, checksum {desk.checksum}"

  closing = Clock.monotonic()
  report = desk.close(prices).report
  (trading, reporting) = (closing - opening, Clock.monotonic() - closing)
  Log.line("{shape.sets} sets: {trading.ms()} ms of trading, {reporting.ms()} ms for the report")
  "{summary}\n{report}"
}

fn main() {
  Console.print(run_day(Shape.new(48 << 10, 64, ways: 12)))
  Console.print(run_day(Shape.new(2 << 20, 64, ways: 16)))
}
