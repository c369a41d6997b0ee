# coloring

This package is an allocator that keeps a program's hottest data from being pushed out of the processor's cache. A cache holds memory in *lines*, and each line can only go in one of its *sets*, which is that line's *color*. Lines of the same color compete, so an unrelated log can push out a table of prices.

You describe the cache, and name your groups of blocks. A group is *hot* if its data should stay in the cache, and *bulk* if it's just passing through. An *arena* divides the colors among the groups, and hands out blocks from a *region* of bytes that you own. It keeps hot blocks out of each other's colors as far as it can, and confines bulk data to those that remain. A simulated cache shows what that gains.

## A first program
Make a project, and add the package to it:

```sh
stet new trading tool empty
cd trading
stet add PATH-TO-THIS-FOLDER desk/coloring
```

Put this in src/main.stet, and run it with `stet run src/main.stet`. It prints the table below it.

```stet
import desk/coloring { Arena, Block, Group, Region, Shape }
import desk/coloring/conflicts { Simulation }

fn main() {
  shape = Shape.new(capacity: 48 * 1024, line_size: 64, ways: 12)  // That's 64 colors.
  groups = [
    Group { name: "prices", heat: :hot, is_exclusive: true, blocks: [1024] },
    Group { name: "log", heat: :bulk, blocks: [2048, 2048] },
  ]

  var memory = List.filled(64 * 1024, u8(0))
  var arena = Arena.new(shape, groups, Region { start: 0, size: memory.size })
  (prices, log) = (arena.group("prices"), arena.group("log"))

  var blocks: List<Block> = [arena.allocate(prices, 1024)]
  for _ in 0..2 { blocks.push(arena.allocate(log, 2048)) }
  memory[blocks[0].offset..blocks[0].end()].fill(7)

  // Go through all three blocks ten times, in a simulated cache.
  var simulation = Simulation.new(arena, blocks)
  for _ in 0..10 {
    for index in 0..blocks.size { simulation.touch_all(index) }
  }

  Console.print("{simulation.report}")
  for block in take blocks { arena.free(block) }
}
```
```text
group   accesses  colored conflicts  plain conflicts
prices       160                  0              144
log          640                576              144
total        800                576              288
Simulated as a direct-mapped cache: one line in each set, whatever the ways.
```

A *conflict* is a miss on a line that was in the cache until another took its set. The colored conflicts are those of the blocks where the arena put them, and the plain ones are those of the same blocks placed one after another. The prices are *exclusive*, so they have their colors to themselves, and are never pushed out. The log pays for that, since it's left with fewer.

**Before you make a second arena, or make one again,** read [Several arenas, and resetting one](#several-arenas-and-resetting-one).

demo/main.stet is a longer example, of a trading loop. In this folder, build it with `stet build demo/main.stet -o tmp/demo`, and run `tmp/demo`.

## What's proved and what's only tested
The rest of this page uses these terms:

- A *row* is a stretch of memory with one line of each color, so it has `sets * line_size` bytes.
- A *zone* is a run of neighboring colors. An exclusive group has a zone to itself. The other hot groups share one, and the other bulk groups share another.
- A *place* for a block is a run of free lines in the region and in its group's colors. It never wraps from the last color to the first, even if the group has every color.
- A *buffer* holds any count of equally sized records, in blocks that are called its *pages*.
- A group *lists* the blocks and buffers that it expects to hold. A listed buffer can ask for a least number of records to a page.
- A color's *load* is the number of live blocks and pages that have a line in it. A place's load is the total over its colors.

### Proved
These hold for every cache, region and run of calls.

**Making an arena**
- An exclusive group shares no color with another group, and a bulk group shares none with a hot one. A group's colors never change.
- In a new arena, any one block or buffer that a group lists can be allocated, unless it's empty, and every group can get a byte. A full page has room for the least records that its listed buffer asks for.
- A region is refused as too large exactly when it's past its limits. If nothing else is wrong, the other failures in [Sizing a region](#sizing-a-region) happen exactly as it says.
- `Arena.new` gives the same arena or failure as `Arena.with_buffers` does for groups with no buffers.
- `group` finds every group by its name, and `group_names` lists them in order. Ids from arenas whose regions have different starts are never equal.

**Blocks**
- Every byte of a block is inside the region, and has one of its group's colors. No two live blocks share a line, and their slices `offset..end()` are inside the region and apart.
- A new hot block takes the least loaded colors that have a place for it, and the lowest of those that tie. A new bulk block takes the place with the lowest address.
- `allocate` refuses exactly when the group's id isn't this arena's, the block is empty, it has more lines than its group has colors, or the group has no place for it. It gives the first of those reasons that applies.
- `allocate` takes just the block's lines, and `free` gives just those back.
- A live block can always be freed, and a block of an arena with another `Region.start` is always refused.

**Resizing**
- A block stays, moves or is refused exactly as [Resizing a block](#resizing-a-block) says, apart from which row a hot one moves to. So when a hot block gains lines, no place with room for it is less loaded than the one that it gets.
- A resized block has the size that was asked for, in the same group. Like any live block, it's inside the region and its group's colors, shares no line with another or with a buffer, and can be freed, simulated or resized again.
- It gives back the lines that it no longer has and takes those that it gains, and no others change. So however often it's resized, freeing it gives back all that it ever took.

**Buffers**
- Every record of a live buffer is in one piece within a page, inside the region and its group's colors. It shares no byte with another record, and no line with a live block.
- A full page has as many records as fit in the group's longest block, back to back. `offset_of` refuses exactly those past the last.
- `allocate_buffer` takes just its pages' lines, which were free. It refuses another arena's id, an empty buffer or a record that's too long exactly when that's the first reason to apply. It isn't refused for lack of room if its first page has a place in as many rows as it has pages.
- `free_buffer` succeeds exactly when `free` would accept every page, and then gives back just their lines. Otherwise it changes nothing. A live buffer can always be freed, and one of an arena with another `Region.start` is always refused.

**Every call that allocates, frees or resizes**
- A refusal leaves the same lines in use. It hands back any block or buffer that was passed in. If that was live, its own arena can still free it.
- The call always returns and doesn't panic, whatever the numbers.
- `allocate`, `free`, `resize` and `free_buffer` don't use the heap, and nor does `offset_of`.

**The simulation**
- Each group's accesses and conflicts are those of a direct-mapped cache, with the same accesses for both placements. It has one line in each set, whatever the shape's `ways`. simulation/history.stet says what such a cache does.
- Each line of a block is simulated in the set that its address maps to. That relies on the block being within its group's colors, which is **checked on every call** of `Simulation.new`. The arena's live blocks always pass, and those of an arena with another start never do.
- A buffer's pages are simulated as blocks that follow the others, with the same check. An access to a record reaches the lines of those bytes in its page, and one to a whole buffer reaches every line in order.
- An access is refused exactly when it isn't within its block, or its buffer and record, and then isn't counted.

### Only tested
The tests check each of these, and no proof does:

- The right shapes and groups are accepted, and each group gets the right number of colors. The listed hot blocks get sets of their own when the cache has enough.
- Making an arena and running the simulation don't panic, for every line size, up to the last address and whatever the size of a listed buffer.
- A buffer's pages go where they would as blocks, and it only has no room if one of them would have none.
- The row that a hot block gets isn't changed by an earlier refusal, or by the shortcuts in [Speed](#speed), which are used when that section says. A hot block that moves gets the row that it would if it were freed and allocated. Its colors are proved either way.
- A start that's whole rows further on changes no offset or color.
- The report's total is right, and it and the failures print in the right words.
- A program that adds the package can be proved and released, and then prints what an ordinary build does.
- The compiler refuses to copy an arena, and to copy or forge a block or a buffer or free one twice, even by way of a refusal. It also refuses to use a block after it's resized, to free a page alone, and to resize a page or a buffer.

### Where the proofs stop
- What's said of live blocks and buffers supposes that an arena isn't asked to free or resize one of [another arena with the same start](#several-arenas-and-resetting-one).
- Each arena divides the colors by itself, so an exclusive group can share them with another arena's groups.
- A hot block gets the least loaded colors when it's allocated or gains lines, and isn't moved at any other time. So hot blocks can come to share sets as they're freed and resized, even if they'd all fit side by side.
- Nothing makes you free a block or a buffer. If you drop one, or a refusal that holds one, its lines stay in use.
- That `colors` and `longest_block` don't answer for another arena's id is **checked on every call.**
- The simulation takes it that no two of its blocks or pages share a line, which is only proved of one arena's live ones.
- The proofs say nothing about time, or about a real cache.

## The calls
| Call | What it does |
|-|-|
| `Shape.new(capacity, line_size, ways)` | Describes a cache. `ways` is 1 if it's left out. |
| `Arena.new(shape, groups, region)` | Divides the colors. It fails if the groups' longest blocks need more than there are, or if the region is too small or too large. See [Sizing a region](#sizing-a-region). |
| `arena.group(name)` | Returns the group's id. It's *foreign* to an arena with another start, or with no group at its position. |
| `arena.group_names()` | Lists the groups' names in order. |
| `arena.colors(id)`, `arena.longest_block(id)` | Say which colors the group has, and how many bytes its longest block can have. They panic at a foreign id. |
| `arena.allocate(id, size)` | Returns a block that starts on a line, or fails with the first of these that applies: `:foreign_group`, `:empty`, `:too_long` (it's larger than `longest_block`) or `:no_room`. |
| `arena.free(block)` | Gives a block back. It refuses a block of an arena with another `Region.start`, and the failure holds the block: `a.free(block) catch ForeignBlock { block: back } { b.free(back) }`. |
| `arena.resize(block, size)` | Uses the block up, and returns it at that size. It may move if it grows. Or it fails with `NotResized { reason, block }`. See [Resizing a block](#resizing-a-block). |
| `Simulation.new(arena, blocks)` | Makes two direct-mapped caches with the shape's sets: one for the blocks where they are, and one for the same blocks placed consecutively. |
| `simulation.touch(index, offset, size)`, `touch_all(index)` | Access part of a block, or all of it, in both caches. |
| `simulation.report` | Has each group's accesses and conflicts. It prints as in the first example, always with that last line. |

## Tables and logs
No block can be longer than its group's colors, which in the first example's cache is 4 KiB at most. So keep anything longer in a buffer, as the demo does with its log. Its pages follow every rule for blocks. All but the last are full, and that one has the records that remain. This program has an 8 KiB table and a 1 MiB log:

```stet
import desk/coloring { Arena, BufferGroup, ListedBuffer, Region, Shape }
import desk/coloring/conflicts { Simulation }

fn main() {
  shape = Shape.new(capacity: 48 * 1024, line_size: 64, ways: 12)
  quotes = ListedBuffer { record_size: 16, count: 512 }
  entries = ListedBuffer { record_size: 128, count: 8192, least_per_page: 8 }
  groups = [
    BufferGroup { name: "prices", heat: :hot, is_exclusive: true, buffers: [quotes] },
    BufferGroup { name: "log", heat: :bulk, buffers: [entries] },
  ]

  var memory = List.filled(4 * 1024 * 1024, u8(0))
  var arena = Arena.with_buffers(shape, groups, Region { size: memory.size })
  prices = arena.allocate_buffer(arena.group("prices"), record_size: 16, count: 512)
  log = arena.allocate_buffer(arena.group("log"), record_size: 128, count: 8192)

  memory[prices.offset_of(300)..][..prices.record_size].fill(7)
  Console.print("log entry 9 is at {log.offset_of(9)}, in one of {log.page_count()} pages")

  // Read the whole table, and then write 8 bytes of entry 9, in a simulated cache.
  buffers = [prices, log]
  var simulation = Simulation.new(arena, [], buffers)
  simulation.touch_buffer(0)
  simulation.touch_record(1, record: 9, offset: 0, size: 8)

  for buffer in take buffers { arena.free_buffer(buffer) }
}
```
```text
log entry 9 is at 7296, in one of 1024 pages
```

**Each page needs a row of the region,** which here is 4 KiB, so a buffer with few colors needs a region many times its size. Hot data gets its colors first, and `least_per_page` is how a bulk buffer holds on to enough:

| The log asks for | The table's colors | The log's colors | The log's pages | Least region |
|-|-:|-:|-|-:|
| at least 8 records to a page | 48 | 16 | 1,024 of 1 KiB | 4 MiB |
| no least page | 62 | 2 | 8,192 of 128 bytes | 32 MiB |

**Scattered small blocks can keep a buffer out of a group that's mostly free,** since a page is never split to fit. If the log above had one block of 64 bytes in each row, it would be 94% free, and have no room for a buffer of 8 entries. So allocate buffers first, or give them an exclusive group.

| Call | What it does |
|-|-|
| `Arena.with_buffers(shape, groups, region)` | Is `Arena.new` for a list of `BufferGroup`s, which are `Group`s that may list `buffers` beside their `blocks`. It can also fail with `BufferTooLarge`. |
| `ListedBuffer { record_size, count, least_per_page }` | Describes a buffer that a group expects to hold. `least_per_page` is 1 if it's left out, and is kept between 1 and `count`. An empty buffer counts for nothing. |
| `arena.allocate_buffer(id, record_size, count)` | Returns a buffer, listed or not, whose pages go where they would as blocks, in order. Or it takes nothing, and fails with `:foreign_group`, `:empty`, `:too_long` (one record is) or `:no_room`. It uses the heap, for 8 bytes a page. |
| `buffer.offset_of(record)` | Returns a record's offset in the region, in constant time. Records count from 0, and it fails with `OutsideBuffer` past the last. |
| `buffer.page_count()`, `buffer.page(index)` | Say how many pages there are, and one's `offset` and `size`. A buffer also has its `group`, `record_size`, `count` and `per_page`. |
| `arena.free_buffer(buffer)` | Frees every page. If `free` would refuse any, it frees none, and fails with `ForeignBuffer { buffer }`. |
| `Simulation.new(arena, blocks, buffers)` | Simulates the buffers' pages too, as if they were blocks given after the others. |
| `simulation.touch_record(index, record, offset, size)`, `touch_buffer(index)` | Access part of one record, or the whole buffer. `index` is its position in `buffers`. Any other access fails with `OutsideBuffer`. |

## Resizing a block
`arena.resize(block, size)` returns a live block at a new size, in the same group. It's an ordinary block, and the one that you passed in is used up. Buffers and their pages can't be resized.

- If it needs no more lines, it stays where it is, and any that it no longer needs are free again.
- If it needs more, it can stay if the lines straight after it make a place together with its own.
- A bulk block stays if it can. A hot one stays only if it can, and no place with room for its new size is less loaded. Its own lines count as free, and add no load. On a tie, it stays.
- Otherwise it moves to where a new block would go if it had just been freed.

**If the offset changes, copy the bytes yourself,** before you write to any block that's been allocated or resized since, as it may have the old lines. The two places may overlap, which `copy_items` allows.

```stet
import desk/coloring { Arena, Group, NotResized, Region, Shape }

fn main() {
  shape = Shape.new(capacity: 48 * 1024, line_size: 64, ways: 12)
  groups = [
    Group { name: "prices", heat: :hot, is_exclusive: true, blocks: [1024] },
    Group { name: "log", heat: :bulk, blocks: [2048, 2048] },
  ]

  var memory = List.filled(4096, u8(0))
  var arena = Arena.new(shape, groups, Region { size: memory.size })
  var book = arena.allocate(arena.group("prices"), 100)
  neighbor = arena.allocate(arena.group("prices"), 128)
  memory[book.offset..book.end()].fill(7)

  for size in [128, 192, 320, 2000, 64] {
    (old_offset, old_size) = (book.offset, book.size)
    book = arena.resize(book, size) catch NotResized(refusal) {
      Console.print("{refusal}")
      refusal.block  // It's still live, with its old place and size.
    }

    // A block only moves when it grows, so all of its old bytes fit.
    if book.offset != old_offset { memory.copy_items(old_offset, book.offset, old_size) }
    Console.print("{book.size} bytes at {book.offset}, starting with {memory[book.offset]}")
  }

  arena.free(book)
  arena.free(neighbor)
}
```
```text
128 bytes at 0, starting with 7
192 bytes at 256, starting with 7
320 bytes at 256, starting with 7
the block has more lines than its group has colors
320 bytes at 256, starting with 7
64 bytes at 256, starting with 7
```

The refusal's `reason` is a `ResizeRefusal`, and is the first of these that applies: `:foreign_block` (`free` would refuse it), `:empty`, `:too_long` or `:no_room` (it can neither stay nor move). A simulation keeps the places and sizes that it was given, so make a new one after a resize.

## Several arenas, and resetting one
**Give each arena a different `Region.start`,** such as a different multiple of a row. It's 0 unless you set it, and it's all that an arena is known by. Arenas with the same start can't be told apart, by `allocate`, `free` or `resize`. One takes the other's group id for its own group at that position, if it has one. It also accepts the other's block or buffer if it has those lines in use, and then hands out bytes that a live block has.

**An arena that's made again over the same memory has the same limit,** even once the old one is gone. Freeing yesterday's buffer can free the lines of today's, and the next one then lands on top of it. So **move the start one row further on at each reset.** That changes no offset or color, and the memory stays where it is.

```stet
import desk/coloring { Arena, ForeignBuffer, Group, Region, Shape }

fn arena_for(day: Size, size: Size) -> Arena {
  shape = Shape.new(capacity: 48 * 1024, line_size: 64, ways: 12)
  groups = [
    Group { name: "prices", heat: :hot, is_exclusive: true, blocks: [1024] },
    Group { name: "log", heat: :bulk, blocks: [2048, 2048] },
  ]

  Arena.new(shape, groups, Region { start: day * shape.sets * shape.line_size, size })
}

fn main() {
  memory = List.filled(64 * 1024, u8(0))
  var arena = arena_for(day: 0, size: memory.size)
  stale = arena.allocate_buffer(arena.group("log"), record_size: 128, count: 48)

  arena = arena_for(day: 1, size: memory.size)
  log = arena.group("log")  // Yesterday's id is foreign now.
  first = arena.allocate_buffer(log, record_size: 128, count: 48)
  arena.free_buffer(stale) catch ForeignBuffer(refusal) { Console.print("{refusal}") }
  second = arena.allocate_buffer(log, record_size: 128, count: 48)
  Console.print("today's buffers start at {first.offset_of(0)} and {second.offset_of(0)}")
}
```
```text
the buffer didn't come from this arena
today's buffers start at 1024 and 9216
```

A block's `address` does move with the start, so find its bytes by `offset`. With several arenas, give none a start that another has had. And the arena can't stop you from writing through an old block or buffer, whose offsets are now those of new ones.

## How colors are divided
The sizes in the groups' `blocks` decide how many colors each zone gets. Those blocks aren't allocated for you, and don't limit what you may allocate.

1. Each zone gets enough colors for its longest block.
2. Hot zones get a color for each of their other lines, or a proportional part if there aren't enough.
3. Bulk zones share what remains, in proportion to their data. If there are none, the hot zones do.

A listed buffer's least records count as a block in step 1. In the others, it counts as its total bytes, rounded up to lines.

## Sizing a region
A zone with a quarter of the colors can use a quarter of each row, so size the region for the group that needs the most. If the colors can be divided, making an arena fails with the first of these that applies:

| Failure | When it happens |
|-|-|
| `RegionTooLarge` | The region is past the limits: its size is 2^32 lines or more, or it ends after the address 2^56. |
| `BufferTooLarge { group }` | A listed buffer would have too few rows even in the largest region at that start. The failure names the first such group. |
| `RegionTooSmall { group, least_size }` | Some group has no place for the longest block that it lists, or for one line if it lists no bytes. Or a listed buffer's first page has a place in fewer rows than the buffer has pages. The failure names the first group that's short, and gives the least size from the same start in which none is. |

That least size is only enough for any one listed block or buffer, and may not hold them all at once.

## Real addresses
The arena only computes addresses, and never touches the region. Set `Region.start` to the address of the region's first byte if you know it. Stet doesn't reveal where a List is, so the first example leaves it at 0. The real colors are then all shifted by the same amount, which keeps groups apart just as well if the List starts on a line. If it doesn't, a block's last bytes can reach one set further.

A cache that's indexed by physical address, as most second-level ones are, only follows these colors if the memory is physically contiguous, as in a huge page. One that hashes addresses doesn't follow them.

## Proving and releasing your program
`stet prove` and `stet release` need nothing more than `stet add`. The first of them proves again the package's claims that your program relies on, which takes about half a minute on four cores, or longer if you have many claims of your own.

That goes for a program under `must only panic explicitly` too. If its memory has the region's size, it needs no bounds test to use a block, a resized block, a page or a record. A helper that's passed one has to say what it relies on, as in `require block.end() <= memory.size`. A program under `must not panic` can't be released.

Your own claims can rest on those of the calls, as test/users/own_claims.stet shows. proved.stet can't be imported, so a claim about several calls may need a `prove` step, as `place_two` does there.

## Speed
These are nanoseconds on a shared Xeon, from bench/main.stet, for blocks of 1 to 512 bytes in a group that has half of the colors.

| Sets | Heat | Free and allocate, with 64 blocks live | The same in a full 16 MiB | The same in a full 1 GiB |
|-|-|-:|-:|-:|
| 64 | hot | 100 | 110 | 290 |
| 64 | bulk | 100 | 100 | 280 |
| 2,048 | hot | 120 | 160 | 430 |
| 2,048 | bulk | 100 | 100 | 290 |

bench/day.stet is a trading day in 256 MiB, with 15 million frees and allocations and then 10 million simulated accesses. It takes about 3 seconds for either of those caches, and 23 MB, most of which is its own list of blocks, at 40 bytes each. Both benchmarks used AVX-512, and the day takes about a tenth longer with only AVX2.

A hot allocation looks at each of its group's colors. Blocks of up to 8 lines then find their place in tables, even in a full region. The tables are built during one allocation, once enough such blocks have been allocated to repay a pass over the group's lines. They're set aside while longer blocks dominate, and the largest groups, from 2^27 lines up, may have none.

Without the tables, or for a longer block, there's a search. If the least loaded colors have no room, it tries the next, and the group remembers which had none until lines there are freed. These are nanoseconds on a shared EPYC, from test/crowded.stet, for a hot group with 1,024 of 2,048 colors in 1 GiB:

| Bytes in a block | Allocate, up to 80% full | Allocate, from 85% to 90% | Free and allocate, at 90% |
|-|-:|-:|-:|
| 513 to 1,024 | 120 | 270 | 1,600 |
| 513 to 2,048 | 130 | 350 | 7,000 |
| 1 to 2,048 | 140 | 250 | 900 |
| 1 to 4,096 | 130 | 900 | 18,000 |

A search still reads a bit for every line that the group can use if many tries fail, or if one does after many frees have made the group forget. That took about 60 µs there, and up to 0.2 ms on the Xeon. So leave some slack in hot groups whose long blocks come and go.

A resize only changes the lines that it gains or loses if the block gains none, or is bulk and stays. Any other costs about a free and an allocation, or half as much again for a hot block that could have stayed and moves.

A buffer takes one allocation for each page. One that's refused may take as long, since its pages are tried and then freed, unless it has more full pages than the region has rows.

## Where the checks are
The claims are on `Arena.with_buffers`, `allocate` and `free` in coloring.stet, in resizing.stet and buffers.stet, on `Simulation` in conflicts.stet, and in proved.stet.

The tests compare the arena, its parts and the simulation with slow and obvious models, and buffers with pages that are cut by hand. These scripts check the rest:

- test/tall_zones.stet checks an optimized build's answers against the rules in 65,536 rows, and in 2^23 rows with the largest loads that the tables can hold.
- test/trading_day.sh compares a whole trading day with the addresses and counts that the package gave before it was tuned. test/crowded.stet does so for long blocks in a crowded group, and checks that they stay quick.
- test/misuse.sh checks what the compiler has to refuse.
- test/release_readme.sh releases the four examples above, each in a new project, and test/release_programs.sh releases three more programs. test/release_strict.sh and test/release_bytes.sh release four that use their memory under `must only panic explicitly`.
- slow/release_claims.sh releases two programs with claims of their own, which cover every call and use every public spec function.
