import random
import sim
import tasks
import ./coloring { Group, Heat, Region }
import ./tests/desk { venue }

// There are 4 sets. Prices has a block of two lines, and then log has three blocks of two lines.
fn four_blocks(start: Size) -> (Arena, List<Block>) {
  groups = [
    Group { name: "prices", heat: :hot, is_exclusive: true, blocks: [100] },
    Group { name: "log", heat: :bulk, blocks: [128] },
  ]

  var arena = Arena.new(Shape.new(256, 64), groups, Region { start, size: 2048 })
  var blocks: List<Block> = [arena.allocate(arena.group("prices"), 100)]
  for _ in 0..3 { blocks.push(arena.allocate(arena.group("log"), 128)) }
  (arena, blocks)
}

// In the plain placement, the log's second block lands on the prices, and its third on its first.
// Colored, all three land on each other. The first of the three rounds only has first misses.
test "a log pushes prices out of the cache only in the plain placement" {
  (arena, blocks) = four_blocks(0)
  var simulation = Simulation.new(arena, blocks)
  for _ in 0..3 {
    for index in 0..4 { simulation.touch_all(index) }
  }

  expect "{simulation.report}" == """
    group   accesses  colored conflicts  plain conflicts
    prices         6                  0                4
    log           18                 12               12
    total         24                 12               16
    Simulated as a direct-mapped cache: one line in each set, whatever the ways.
    """
}

test "a report for a cache of 12 ways says that it was simulated with one" {
  var arena = venue()
  var blocks: List<Block> = [arena.allocate(arena.group("prices"), 1024)]
  for _ in 0..2 { blocks.push(arena.allocate(arena.group("log"), 2048)) }
  var simulation = Simulation.new(arena, blocks)
  for _ in 0..10 {
    for index in 0..3 { simulation.touch_all(index) }
  }

  expect "{simulation.report}" == """
    group   accesses  colored conflicts  plain conflicts
    prices       160                  0              144
    log          640                576              144
    total        800                576              288
    Simulated as a direct-mapped cache: one line in each set, whatever the ways.
    """
}

test "every report ends by saying that its cache was direct-mapped" (rows: List<(Text, u32)>) {
  report = Report { groups: rows.map(((name, accesses)) => Tally { name, accesses }) }
  expect "{report}".lines().last()
    == "Simulated as a direct-mapped cache: one line in each set, whatever the ways."
}

test "an access counts each line that it covers" {
  (arena, blocks) = four_blocks(0)
  for (offset, size, lines) in [(0, 64, 1), (63, 2, 2), (64, 36, 1), (5, 0, 0), (100, 0, 0)] {
    var simulation = Simulation.new(arena, blocks)
    simulation.touch(0, offset, size)
    expect simulation.report.total() == Tally { name: "total", accesses: lines }
  }
}

test "an access outside the blocks is refused, and isn't counted" {
  (arena, blocks) = four_blocks(0)
  var simulation = Simulation.new(arena, blocks)
  expect simulation.touch(0, 99, 2) fails OutsideBlock {}
  expect simulation.touch(0, 1 << 56, 1 << 56) fails OutsideBlock {}
  expect simulation.touch(4, 0, 1) fails OutsideBlock {}
  expect simulation.touch_all(4) fails OutsideBlock {}
  expect simulation.report.total().accesses == 0
}

type BlockIndex = Int where 0 <= it < 4
type Offset = Int where 0 <= it < 100

// Whether the line at `address` was used before, and another line of its set has been used since.
fn is_conflict(history: [Int], address: Int) -> Bool {
  last_use = history.find_last_where(earlier => earlier / 64 == address / 64) else return false
  history[last_use + 1..].any(later => later / 64 % 4 == address / 64 % 4)
}

test "the counts agree with a search of the history" (
  start: u8,
  reads: List<(BlockIndex, Offset)>,
) {
  (arena, blocks) = four_blocks(start)
  var simulation = Simulation.new(arena, blocks)
  var expected: List<Tally> = [Tally { name: "prices" }, Tally { name: "log" }]
  var colored_history = List<Int>(), plain_history = List<Int>()

  for (index, offset) in reads {
    simulation.touch(index, offset, 1)

    colored = blocks[index].address + offset
    plain = Int(start).round_up(64) + 128 * index + offset
    edit tally = expected[if index == 0 { 0 } else { 1 }]
    tally.accesses += 1
    tally.colored_conflicts += Int(is_conflict(colored_history, colored))
    tally.plain_conflicts += Int(is_conflict(plain_history, plain))
    colored_history.push(colored)
    plain_history.push(plain)
  }

  expect simulation.report.groups == expected
}

// The plain version, which goes a line at a time and tells lines apart by their addresses.
data PlainCache { sets: Int, held: Map<Int, Int> = Map(), seen: Set<Int> = Set() }

fn PlainCache.is_conflict(edit self, line: Int) -> Bool {
  is_miss = @held.get(line % @sets) != line
  @held[line % @sets] = line
  not @seen.add(line) and is_miss
}

test "accesses of any length agree with going a line at a time" (seed: u32) {
  var rng = random.new(seed)
  line_size = [1, 64, 1 << 40][rng.below(3)]
  sets = [2, 7, 16, 43, 64, 300][rng.below(6)]
  groups = Heat.all.map(heat => Group { name: heat.name, heat, blocks: [sets / 2 * line_size] })
  region = Region { start: rng.below(2 * sets * line_size), size: 16 * sets * line_size }
  var arena = Arena.new(Shape.new(sets * line_size, line_size), groups, region)

  var blocks = List<Block>(), plain_starts = List<Int>(), next = region.start.ceil_div(line_size)
  for _ in 0..rng.between(1, 12) {
    group = arena.group(groups[rng.below(2)].name)
    size = rng.between(1, min(arena.longest_block(group), 40 * line_size))
    blocks.push(arena.allocate(group, size))
    plain_starts.push(next)
    next += size.ceil_div(line_size)
  }

  var simulation = Simulation.new(arena, blocks)
  var colored = PlainCache { sets }, plain = PlainCache { sets }
  var expected = groups.map(group => Tally { name: group.name })
  for _ in 0..30 {
    index = rng.below(blocks.size)
    block = blocks[index]
    is_whole = rng.below(3) == 0
    offset = if is_whole { 0 } else { rng.below(block.size) }
    size = if is_whole { block.size } else { rng.between(1, block.size - offset) }
    if is_whole { simulation.touch_all(index) } else { simulation.touch(index, offset, size) }

    edit tally = expected[block.group.index]
    for line in offset / line_size..=(offset + size - 1) / line_size {
      tally.accesses += 1
      tally.colored_conflicts += Int(colored.is_conflict(block.address / line_size + line))
      tally.plain_conflicts += Int(plain.is_conflict(plain_starts[index] + line))
    }

    expect simulation.report.groups == expected
  }
}

test "a simulation can have no blocks" {
  var simulation = Simulation.new(four_blocks(0).0, [])
  expect simulation.touch_all(0) fails OutsideBlock {}
}

// Someone who wants to try a smaller cache might make an arena for it, and keep the old blocks. The
// second block is in its sets 3 and 0, so counting up from 3 would miss the clash with the first.
test "a block that doesn't keep to the arena's colors isn't simulated" {
  groups = [Group { name: "prices", heat: :hot, blocks: [] }]
  var larger = Arena.new(Shape.new(512, 64), groups, Region { size: 2048 })
  blocks = [192, 128].map(size => larger.allocate(larger.group("prices"), size))
  smaller = Arena.new(Shape.new(256, 64), groups, Region { size: 2048 })

  sim.allow_panics(1)
  expect tasks.isolated(() => Simulation.new(smaller, blocks[..1]).report) succeeds
  expect tasks.isolated(() => Simulation.new(smaller, blocks).report) fails tasks.StopReport { .. }
}
