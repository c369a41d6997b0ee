# Reviews

## 2027-01-07, after resizing was added
No wrong place, count or refusal was found, and no panic. There's one bug, in releasing a user's program.

### Bug: a correct program with `must only panic explicitly` can't be released if it uses a block's bytes
**Input.** Make a project with `stet new DIR tool empty`, add the package as README.md says, and run `stet release` on this:

```stet
must only panic explicitly

import desk/coloring { Arena, Group, Region, Shape }

fn main() {
  groups = [Group { name: "prices", heat: :hot, blocks: [1024] }]
  var memory = List.filled(65_536, u8(0))
  var arena = Arena.new(Shape.new(48 * 1024, 64, 12), groups, Region { size: memory.size })
  block = arena.allocate(arena.group("prices"), 1024)
  memory[block.offset..block.end()].fill(7)
  Console.print("{block.offset}")
}
```

**Right answer.** It's released, and prints 0, as its ordinary build does. Rule 14 in NOTES.md promises that for any correct program, and README.md calls it proved that `offset..end()` is inside the region. Stet's guide recommends that first line wherever a crash would be costly, as it is on a trading desk.

**What it did.** `stet prove` ends with "NOT READY". `stet release`, with or without `--thorough`, fails with "Can't prove `block.size + block.offset <= 65536`", and writes no program.
- A resized block fails in the same way, and so does `memory[buffer.offset_of(49)]`.
- `prove block.end() <= memory.size` on the line before is proved, and the slice is still refused. A helper with that claim doesn't help either.
- It's released without the first line, or with `if block.end() > memory.size { panic("outside") }` before the slice.
- The same use of a tiny allocator package with that one claim passes `stet prove`. I didn't find out whether this package or the toolchain is at fault.

### Gaps for the owner to decide
Each was seen, and the documents allow it, except perhaps the last. Unless it says otherwise, the cache and groups are those of README.md's first example.

1. **Arenas with the same `Region.start` hand out live bytes, with no warning,** and the start is 0 unless it's set. Arenas A and B each have a prices block of 1,024 bytes at 0. A accepts a resize of B's block to 64 bytes. Its next block of 512 is at 64, inside its own live one, which it then refuses to free.
2. **Hot blocks that grow can evict each other, though they'd fit side by side.** In a 64 KiB region, two prices blocks of 64 bytes are each resized to 512, and end up at 128 and 4,608, with two colors in common. Ten passes over both have 36 colored conflicts, and no plain ones. Growing in place, which is the open question in NOTES.md, can be worse. Allocate 1,024 and 64 bytes, and resize both to 256: they have the same four colors while twelve are idle, and 72 of 80 accesses conflict.
3. **A moved block's bytes can be lost to a neighbor that grows in place.** Prices blocks of 64 bytes are at 0, 64 and 128. The second grows to 128 and moves, and then the first grows over its old line. Writing to the first before copying the second loses the second's data. README.md warned only of writing to a *new* block, and the next commit widens that.
4. **A dropped refusal loses the block's lines for good.** After `_ = arena.resize(block, 2000) catch _ { … }` on the only prices block of 1,024 bytes in a 4 KiB region, one more byte has no room. The compiler doesn't object.
5. **A group is only exclusive within its own arena.** A second arena at 65,536 that lists the log first gives it colors 0 to 47, which take in all of the first arena's prices.
6. **A region can be accepted that doesn't hold all that a group lists.** In 4 KiB, the log's second block of 2,048 has no room.
7. **Long hot blocks are slow once a group is over 80% full.** With 2,048 sets, half of them in a hot group, 1 GiB and blocks of 9 to 32 lines, an allocation takes 150 ns up to 80%, 37 µs up to 90% and 126 µs after that. A resize in that full region takes 68 µs, and under 0.4 µs in a bulk group.
8. **A program with `must not panic` can't be released.** Stet refuses its calls of `Arena.new`, and also of `allocate` and `free`, although those two are proved not to panic. Does rule 14 cover such a program?

### What else was tried
- An optimized build against a new model, in 5,428 random arenas: 1.9 million allocations, 3.2 million resizes, 79,000 buffers and then simulated accesses. They had 1 to 257 sets, lines of 1 to 4,096 bytes, and regions that start off a line or end at 2^56. A twin arena saw no refused call, and moved blocks by freeing and allocating. All agreed.
- Times to fill and resize in 256 MiB and 1 GiB, for 13 ranges of sizes, both heats and two caches. Only gap 7 stood out.
- The largest region, with 1, 64 and 2^24 sets. Each took under a second, but for a bulk group in a cache of one set, which took 34 s. An arena of 100,000 groups took 0.1 s to make, and 11 s to look up every name and allocate in it.
- Empty, wide and multi-line group names in a report, and listed hot buffers whose records don't divide a line.
- More ways to copy, forge or edit a block, all of which the compiler refused.
- Whether a List starts on a line, which README.md leaves open. Those of 4 KiB, 64 KiB and 4 MiB did, in one native build.

## 2027-01-08, a second look at the same code
No new bug was found. The bug and the gaps above weren't tried again, and the code hasn't changed since.

### More gaps for the owner to decide
Each was seen, and the documents allow it. The cache is that of README.md's examples.

1. **An arena that's made again over the same memory accepts the old one's buffers and ids.** This is the earlier review's gap 1 with only one arena alive, as in a daily reset, where the region's real start can't be changed. With the first example's groups, allocate a log buffer of 48 records of 128 bytes, make the arena again, and allocate another. `free_buffer` accepts the old one, and the next buffer is at 1,024, on top of the live one. A simulation of those two counts conflicts between records that are the same bytes. If the new arena lists the log first, the old log id allocates in the exclusive colors of the prices.
2. **A hot group's listed blocks can evict each other once they're replaced, with no resize.** In 64 KiB, let the prices list blocks of 512, 256 and 256 bytes, and allocate them in that order. Free the first and the last, and allocate 256 and then 512. Those are at 0 and 4,096, with four colors in common while four are idle. Ten passes over the three have 72 colored conflicts in 160 accesses, and no plain ones.
3. **A few small blocks can keep a buffer out of a group that's mostly free.** In the second example's arena, allocate 16,384 log blocks of 64 bytes, and free all but every 16th. The log is then 94% free, and has no room for a buffer of 8 records of 128 bytes, since its one page needs a whole row. One of 7 records fits.
4. **The report doesn't say that it ignores `ways`.** The first example prints the same 576 colored and 288 plain conflicts for its 48 KiB cache of 12 ways as for 4 KiB with one. Its three blocks would never evict each other in 12 ways. SPEC.md asks for a direct-mapped cache, but someone who sees only the table could take it for the one that they described.

### What else was tried
- **Other builds.** 1,000 random setups, with 1 to 1,024 sets and starts up to near 2^56, against a model written from README.md that also checks how the colors are divided. They had 1.2 million blocks and pages, 163,000 resizes and a million simulated accesses, and all agreed. The output was the same with AVX-512, without it, with `--min` and `--dev`, as JavaScript and as WebAssembly.
- **Rule 14 in other kinds of project.** A server, a web page, a library for Python, C and JavaScript, a program that gets the package through another, and programs for Linux on arm64 and RISC-V were all released. Only the program that goes through another package was run.
- **Rule 14 in other kinds of program.** These were released and run: an arena that four tasks share through a `locked type`, one that's used in a `const`, and one in a type with claims of its own. README.md's examples were released under `must terminate`. Each of the 24 functions with claims in test/users/own_claims.stet was proved and released alone, with an empty cache, in under 40 s.
- `stet prove deps` and `stet publish` pass. Publishing lists the claims that stop users from taking the proofs on trust, so they prove them again, as README.md says.
- **Times in 1 GiB.** A buffer that takes nearly every row was allocated, freed or refused in 21 ms at most, with up to 53,248 sets. Blocks of one size, for 17 sizes, filled every place in about a second at most, and no call took 0.3 ms, even one that built the tables.
- 4,096 tries at an arena whose groups each list 500 buffers, with numbers from 0 to 2^56. None panicked, and each of the 1,220 that were made could allocate its listed buffer, unless that was empty.
- A `const` block, which could be freed twice, doesn't compile. Lists of 11 sizes from 4 KiB to 256 MiB all started on a line, in one native build.
