# Notes

## Open questions
- **Should `Simulation.new` take a block whose group id is foreign?** It panics, since it would otherwise count that block under whichever group has the same position. So a second arena that's made just to simulate the first one's blocks needs the same `Region.start`.

## Rules that always hold
1. Every cache line of a block lies within its group's colors.
2. An exclusive group shares no color with another group, and bulk data shares none with hot data, exclusive or not.
3. A hot block takes the least loaded colors that have room for it.
4. A block that's too long for its group's colors is refused.
5. Every block is inside the region, and no two live blocks share a byte, or even a line.
6. A block isn't refused for lack of room while its group has a place for it.
7. The simulation counts what a direct-mapped cache would do, with the same blocks and accesses for both placements.
8. A group id from an arena with another `Region.start` never gets a block.
9. A refusal loses nothing. The arena is as it was, and a refused `free` hands the block back unchanged. Even so, no block can be copied, forged or freed twice.
10. In a new arena, any one block that a group lists, unless it's empty, can be allocated.

## Other rules
- A color is one set, and not a page's worth of sets. So a block can have no more lines than its group has colors, and a large buffer has to be allocated in pieces.
- A color's load is the number of live blocks that have a line in it, and a run's load is the total over its colors.
- When the hot blocks outnumber the colors, bulk groups give way, down to the length of their longest block. That shrinks their share of the region too.
- A block never wraps past the last color, even if its group has every color. So it can pass over lighter colors.
- A block takes whole lines, so two small blocks never share one. Lines that are only partly in the region aren't used.
- Of equally loaded colors, a hot block takes the lowest. Which of the free places with those colors it gets isn't promised.
- A bulk block takes the lowest address where it fits.
- Runs of colors are laid out from color 0, in the order of their first groups. A group that lists no blocks still has a color.
- A group's `blocks` aren't allocated for it, and nothing promises that they all fit in the region at once.
- `Arena.new` refuses a region in which, while it's empty, some group has no place for the longest block that it lists. A group that lists none, or only empty ones, needs a place for one line.
- That failure comes after `Arena.new`'s others. It gives the first such group, in the order given, and the least size from the same start in which every group would have a place, even if that's past the limits on a region.
- `free` refuses every block of an arena with another `Region.start`. If the starts are equal, it accepts one that begins on one of this arena's lines, with all of its lines in use here in the colors of the group with the same id.
- An arena is known by its `Region.start` alone. A group id is foreign if it came from an arena with another start, or if this arena has no group at its position. `allocate` refuses it before it looks at the size, and `colors` and `longest_block` panic.
- Ids are equal when their arenas' starts and their positions are.
- `Simulation.new` panics at a block that has a foreign id, doesn't start on a line, or isn't within its group's colors. Only another arena's block can be like that.
- A cache has at most 2^24 sets. A region has fewer than 2^32 lines, and ends by address 2^56.
- The simulated caches have one line in each set, whatever the shape's `ways`. Their conflicts include the misses of data that's simply larger than the cache.
- The plain placement starts each block on a new line, in the order that the blocks were given.
