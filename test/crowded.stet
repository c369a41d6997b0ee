// Times long hot blocks in a crowded group, against the same group while it's roomy. Their offsets
// have to be those that the package gave when it searched every row for them.

import coloring { Arena, Block, Group, GroupId, Region, Shape }
import random
import ./support/checks { insist }

// A search of every row takes about 400 times as long as an allocation in a roomy group.
const most_times_slower = 80

type Trial {
  arena: Arena,
  books: GroupId,
  sizes: (Size, Size),
  rng: random.Rng = random.new(1),
  blocks: List<Block> = [],
  lines_in_use: Int = 0,
  checksum: u64 = 0,
}

// The books get half of the colors.
fn Trial.new(sizes: (Size, Size)) -> Trial {
  groups = [
    Group { name: "books", heat: :hot, blocks: List.filled(32, 2048) },
    Group { name: "log", heat: :bulk, blocks: [2048] },
  ]

  arena = Arena.new(Shape.new(2 << 20, 64, ways: 16), groups, Region { size: 1 << 30 })
  books = arena.group("books")
  Trial { arena, books, sizes }
}

fn Trial.percent_full(self) -> Int { @lines_in_use * 64 * 100 / (@arena.region.size / 2) }

fn Trial.allocate(edit self) {
  block = @arena.allocate(@books, @rng.between(@sizes.0, @sizes.1)) catch :no_room { return }
  @lines_in_use += block.size.ceil_div(64)
  @checksum = @checksum *% 31 +% u64(block.offset)
  @blocks.push(block)
}

fn Trial.free_any(edit self) {
  block = @blocks.swap_remove(@rng.below(@blocks.size))
  @lines_in_use -= block.size.ceil_div(64)
  @arena.free(block)
}

// Other programs may be running, so each stretch is judged by its middle batch of 100 steps.
fn median(times: [Duration]) -> Duration { times.sorted()[times.size / 2] }

fn Trial.fill_to(edit self, percent: Int) -> Duration {
  var times = List<Duration>()
  while @percent_full() < percent {
    start = Clock.monotonic()
    for _ in 0..100 { @allocate() }
    times.push(Clock.monotonic() - start)
  }

  median(times)
}

// Frees blocks at random, and allocates others to keep the group that full.
fn Trial.churn_at(edit self, percent: Int) -> Duration {
  var times = List<Duration>()
  for _ in 0..100 {
    start = Clock.monotonic()
    for _ in 0..100 {
      while @percent_full() >= percent { @free_any() }
      @allocate()
    }

    times.push(Clock.monotonic() - start)
  }

  median(times)
}

// `with_frees` is how many times slower a step may be once blocks are being freed too.
fn check(sizes: (Size, Size), checksum: u64, with_frees: Int? = most_times_slower) {
  var trial = Trial.new(sizes)
  roomy = trial.fill_to(80)
  _ = trial.fill_to(85)
  crowded = trial.fill_to(90)
  churning = trial.churn_at(90)
  Console.print("100 of {sizes}: {roomy} to 80%, {crowded} from 85%, {churning} with frees at 90%")

  insist(trial.checksum == checksum, "the offsets changed: {trial.checksum}")
  insist(crowded <= roomy * most_times_slower, "a crowded group is quick")
  if with_frees is some(most) { insist(churning <= roomy * most, "a crowded group is quick") }
}

fn main() {
  check((1, 2048), 8_564_784_253_065_618_176)
  check((513, 1024), 17_708_045_610_202_983_424)

  // A longer block leaves more runs to try again when it's freed. For the last mix, that comes too
  // close to a search of every row for a busy machine to tell them apart.
  check((513, 2048), 6_462_979_585_864_232_192, with_frees: 250)
  check((1, 4096), 17_569_236_044_004_133_824, with_frees: none)
}
