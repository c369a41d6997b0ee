# Reviews

## 2027-01-07, after resizing was added
No wrong place, count or refusal was found, and no panic. There's one bug, in releasing a user's program.

### Bug: a correct program with `must only panic explicitly` can't be released if it uses a block's bytes
**Input.** Make a project with `stet new DIR tool empty`, add the package as README.md says, and run `stet release` on this:

```stet
must only panic explicitly

import desk/coloring { Arena, Group, Region, Shape }

fn main() {
  groups = [Group { name: "prices", heat: :hot, blocks: [1024] }]
  var memory = List.filled(65_536, u8(0))
  var arena = Arena.new(Shape.new(48 * 1024, 64, 12), groups, Region { size: memory.size })
  block = arena.allocate(arena.group("prices"), 1024)
  memory[block.offset..block.end()].fill(7)
  Console.print("{block.offset}")
}
```

**Right answer.** It's released, and prints 0, as its ordinary build does. Rule 14 in NOTES.md promises that for any correct program, and README.md calls it proved that `offset..end()` is inside the region. Stet's guide recommends that first line wherever a crash would be costly, as it is on a trading desk.

**What it did.** `stet prove` ends with "NOT READY". `stet release`, with or without `--thorough`, fails with "Can't prove `block.size + block.offset <= 65536`", and writes no program.
- A resized block fails in the same way, and so does `memory[buffer.offset_of(49)]`.
- `prove block.end() <= memory.size` on the line before is proved, and the slice is still refused. A helper with that claim doesn't help either.
- It's released without the first line, or with `if block.end() > memory.size { panic("outside") }` before the slice.
- The same use of a tiny allocator package with that one claim passes `stet prove`. I didn't find out whether this package or the toolchain is at fault.

### Gaps for the owner to decide
Each was seen, and the documents allow it, except perhaps the last. Unless it says otherwise, the cache and groups are those of README.md's first example.

1. **Arenas with the same `Region.start` hand out live bytes, with no warning,** and the start is 0 unless it's set. Arenas A and B each have a prices block of 1,024 bytes at 0. A accepts a resize of B's block to 64 bytes. Its next block of 512 is at 64, inside its own live one, which it then refuses to free.
2. **Hot blocks that grow can evict each other, though they'd fit side by side.** In a 64 KiB region, two prices blocks of 64 bytes are each resized to 512, and end up at 128 and 4,608, with two colors in common. Ten passes over both have 36 colored conflicts, and no plain ones. Growing in place, which is the open question in NOTES.md, can be worse. Allocate 1,024 and 64 bytes, and resize both to 256: they have the same four colors while twelve are idle, and 72 of 80 accesses conflict.
3. **A moved block's bytes can be lost to a neighbor that grows in place.** Prices blocks of 64 bytes are at 0, 64 and 128. The second grows to 128 and moves, and then the first grows over its old line. Writing to the first before copying the second loses the second's data. README.md warned only of writing to a *new* block, and the next commit widens that.
4. **A dropped refusal loses the block's lines for good.** After `_ = arena.resize(block, 2000) catch _ { … }` on the only prices block of 1,024 bytes in a 4 KiB region, one more byte has no room. The compiler doesn't object.
5. **A group is only exclusive within its own arena.** A second arena at 65,536 that lists the log first gives it colors 0 to 47, which take in all of the first arena's prices.
6. **A region can be accepted that doesn't hold all that a group lists.** In 4 KiB, the log's second block of 2,048 has no room.
7. **Long hot blocks are slow once a group is over 80% full.** With 2,048 sets, half of them in a hot group, 1 GiB and blocks of 9 to 32 lines, an allocation takes 150 ns up to 80%, 37 µs up to 90% and 126 µs after that. A resize in that full region takes 68 µs, and under 0.4 µs in a bulk group.
8. **A program with `must not panic` can't be released.** Stet refuses its calls of `Arena.new`, and also of `allocate` and `free`, although those two are proved not to panic. Does rule 14 cover such a program?

### What else was tried
- An optimized build against a new model, in 5,428 random arenas: 1.9 million allocations, 3.2 million resizes, 79,000 buffers and then simulated accesses. They had 1 to 257 sets, lines of 1 to 4,096 bytes, and regions that start off a line or end at 2^56. A twin arena saw no refused call, and moved blocks by freeing and allocating. All agreed.
- Times to fill and resize in 256 MiB and 1 GiB, for 13 ranges of sizes, both heats and two caches. Only gap 7 stood out.
- The largest region, with 1, 64 and 2^24 sets. Each took under a second, but for a bulk group in a cache of one set, which took 34 s. An arena of 100,000 groups took 0.1 s to make, and 11 s to look up every name and allocate in it.
- Empty, wide and multi-line group names in a report, and listed hot buffers whose records don't divide a line.
- More ways to copy, forge or edit a block, all of which the compiler refused.
- Whether a List starts on a line, which README.md leaves open. Those of 4 KiB, 64 KiB and 4 MiB did, in one native build.
