# Notes

## Open questions
There are none.

## Rules that always hold
A buffer's page and a resized block follow every rule for blocks.

1. Every line of a live block is inside the region and its group's colors, and belongs to no other live block. Every record is in one piece within a page, and shares no byte with another.
2. An exclusive group shares no color with another group, and bulk data shares none with hot data, exclusive or not.
3. Whenever a hot block is allocated or gains lines, no place with room for it is less loaded than the one that it gets.
4. A block that's too long for its group's colors is refused.
5. A block isn't refused for lack of room while its group has a place for it.
6. In a new arena, any one block or buffer that a group lists, unless it's empty, can be allocated.
7. A group id from an arena with another `Region.start` never gets a block.
8. A call happens whole or not at all. After a refusal, later calls get the answers that they would have had without it, and a block or buffer that was passed in is handed back unchanged and still live. Even so, neither can be copied, forged or freed twice, a block can't be used after it was resized, a page can't be freed alone, and neither a page nor a buffer can be resized.
9. Freeing a block gives back all that it ever took, however often it was resized.
10. `allocate`, `free` and `resize` don't use the heap.
11. The simulation counts what a direct-mapped cache would do, with the same blocks and accesses for both placements.
12. A correct program that adds the package can be proved and released as it is, with no edit to its copy and no extra option, even if its own claims rest on the package's. The release gives the answers that an ordinary build does. Under `must only panic explicitly`, it needs no bounds test for a block or a record, if its memory has the region's size. This rule doesn't cover `must not panic`.

## Other rules
These are the ones that neither SPEC.md nor README.md gives.

### Making an arena
- A cache has at most 2^24 sets.
- Runs of colors are laid out from color 0, in the order of their first groups. A group that lists no blocks still has a color.
- A listed buffer whose least records need too many colors fails as a block of that size would.
- `RegionTooSmall` comes after every other failure, and its least size may be past the limits on a region.
- Its message is the same for blocks and buffers: "the region is too small for a block or a buffer of NAME, and needs SIZE bytes to suit every group".

### Using an arena
- Lines that are only partly in the region aren't used.
- If several free places have a hot block's colors, which of them it gets isn't promised.
- Ids are equal when their arenas' starts and their positions are.
- `free` accepts a block of another arena with the same `Region.start` exactly when it begins on one of this arena's lines, with all of its lines in use here in the colors of the group with the same id.
- A buffer is empty if its record size or its count is 0.

### The simulation
- `Simulation.new` panics at a block or a page that has a foreign id, doesn't start on a line, or isn't within its group's colors. So a second arena that's made just to simulate the first one's blocks needs the same `Region.start`.
- The plain placement starts each block on a new line, in the order that the blocks were given.
- Conflicts include the misses of data that's simply larger than the cache.
- An access to a block never reaches a page.
