# Notes

## Open questions
There are none.

## Rules that always hold
1. Every cache line of a block lies within its group's colors.
2. An exclusive group shares no color with another group, and bulk data shares none with hot data, exclusive or not.
3. Whenever a hot block is allocated or gains lines, no place with room for it is less loaded than the one that it gets.
4. A block that's too long for its group's colors is refused.
5. Every block is inside the region, and no two live blocks share a byte, or even a line.
6. A block isn't refused for lack of room while its group has a place for it.
7. The simulation counts what a direct-mapped cache would do, with the same blocks and accesses for both placements.
8. A group id from an arena with another `Region.start` never gets a block.
9. A refusal loses nothing. The arena is as it was, and a refused `free` or `resize` hands the block back unchanged and still live. Even so, no block can be copied, forged, freed twice or used after it was resized.
10. In a new arena, any one block or buffer that a group lists, unless it's empty, can be allocated.
11. A buffer's pages follow every rule for blocks. Every record of a live buffer is in one piece, inside the region and its group's colors, and shares no byte with another record or live block.
12. A buffer is allocated or freed whole or not at all. After a refusal, later calls get the answers that they would have had without it.
13. A refused `free_buffer` hands the buffer back. A buffer can't be copied, forged or freed twice, nor a page freed alone, and neither can be resized.
14. A correct program that adds the package can be proved and released as it is, with no edit to its copy and no extra option, even if its own claims rest on the package's. The release gives the answers that an ordinary build does. Under `must only panic explicitly`, it needs no bounds test for a block, a resized block or a record, if its memory has the region's size. This rule doesn't cover `must not panic`.
15. A program that uses no buffers builds unchanged. So `Group` and `Arena.new` stay as they are, beside `BufferGroup` and `Arena.with_buffers`.
16. A resized block follows every rule for blocks. However often it's resized, freeing it gives back all that it ever took.
17. A program that never grows a hot block gets the same answers and is no slower, and one that never resizes builds unchanged. So `Refusal` gets no new case, and `resize` has a failure of its own.
18. `allocate`, `free` and `resize` don't use the heap.

## Other rules
- A color is one set, and not a page's worth of sets. So a block can have no more lines than its group has colors, and anything longer has to be a buffer.
- A color's load is the number of live blocks that have a line in it, and a run's load is the total over its colors.
- When the hot blocks outnumber the colors, bulk groups give way, down to the length of their longest block. That shrinks their share of the region too.
- A block never wraps past the last color, even if its group has every color. So it can pass over lighter colors.
- A block takes whole lines, so two small blocks never share one. Lines that are only partly in the region aren't used.
- Of equally loaded colors, a hot block that's new or moves takes the lowest. Which of the free places with those colors it gets isn't promised.
- A bulk block takes the lowest address where it fits.
- Runs of colors are laid out from color 0, in the order of their first groups. A group that lists no blocks still has a color.
- A group's `blocks` and `buffers` aren't allocated for it, and nothing promises that they all fit in the region at once.
- `Arena.new` refuses a region in which, while it's empty, some group has no place for the longest block that it lists. A group that lists none, or only empty ones, needs a place for one line.
- That failure comes after `Arena.new`'s others. It gives the first such group, in the order given, and the least size from the same start in which every group would have a place, even if that's past the limits on a region.
- Its message is the same for blocks and buffers: "the region is too small for a block or a buffer of NAME, and needs SIZE bytes to suit every group".
- `free` refuses every block of an arena with another `Region.start`. If the starts are equal, it accepts one that begins on one of this arena's lines, with all of its lines in use here in the colors of the group with the same id.
- An arena is known by its `Region.start` alone. A group id is foreign if it came from an arena with another start, or if this arena has no group at its position. `allocate` refuses it before it looks at the size, and `colors` and `longest_block` panic.
- Ids are equal when their arenas' starts and their positions are.
- `Simulation.new` panics at a block that has a foreign id, doesn't start on a line, or isn't within its group's colors. Only another arena's block can be like that. It panics at a buffer with such a page too. So a second arena that's made just to simulate the first one's blocks needs the same `Region.start`.
- A cache has at most 2^24 sets. A region has fewer than 2^32 lines, and ends by address 2^56.
- The simulated caches have one line in each set, whatever the shape's `ways`. Their conflicts include the misses of data that's simply larger than the cache.
- The plain placement starts each block on a new line, in the order that the blocks were given.

### Resizing
- A block that needs no more lines stays where it is, and any that it no longer needs are free again.
- One that needs more can stay if the lines straight after it are free. They have to be in the region and in its group's colors, and it never wraps past the last color.
- A bulk block stays if it can. A hot one stays only if it can, and no place with room for its new size is less loaded. Its own lines count as free, and add no load. On a tie, it stays.
- Otherwise it goes where a new block of that size would if it had just been freed, which may overlap where it was.
- `resize` gives the first refusal that applies: foreign (`free` would refuse the block), empty, too long (as for a new block), or no room (it can neither stay nor move).

### Buffers
- A full page has as many whole records, back to back, as fit in the longest block that the group's colors allow. The last page has those that remain. The pages go where they would if they were allocated as blocks, in order.
- `allocate_buffer` gives the first refusal that applies: a foreign id, empty (either number is 0), too long (one record is, as a block), or no room (some page would have none).
- Records and pages count from 0, and any past the last is refused.
- `free_buffer` refuses a buffer if `free` would refuse any of its pages.
- A listed buffer's `least_per_page` is kept between 1 and its count. An empty buffer counts for nothing.
- When colors are divided, those least records count as a block for the run's longest, with the same failures. The buffer adds only its total bytes, rounded up to lines, to the run's data.
- The region needs a place for a listed buffer's first page in as many rows as it has pages, or it's too small, as for a block.
- If those rows would need a region past the limits, the failure is `BufferTooLarge` instead. It comes after the other failures, but before any group's `RegionTooSmall`. It names the first such group, in the order given, going by the colors that the groups would get.
- A simulated access to a buffer is to all of it, or to some bytes of one record. It counts as it would if the pages were blocks, given in order after the other blocks. An access to a block never reaches a page.
