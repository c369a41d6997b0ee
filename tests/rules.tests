// Checks the rules in NOTES.md from outside, by addresses alone. Nothing here knows about zones,
// rows or pools.

import coloring {
  Arena, Block, ForeignBlock, Group, GroupId, NotResized, Region, RegionTooSmall, ResizeRefusal,
  Shape,
}
import random

// What the test knows about an arena, apart from its groups' colors.
data World { line_size: Int, sets: Int, region: Region, groups: List<Group> }

fn random_world(edit rng: random.Rng) -> World {
  line_size = [1, 8, 64][rng.below(3)]
  sets = [12, 13, 16, 80][rng.below(4)]
  row_size = sets * line_size
  groups = List.filled_by(1 + rng.below(4), at => Group {
    name: "g{at}",
    heat: if rng.below(2) == 0 { :hot } else { :bulk },
    is_exclusive: rng.below(2) == 0,
    blocks: List.filled_by(rng.below(5), _ => Size(1 + rng.below(3 * line_size))),
  })

  // A region that's too small grows until it's only just accepted.
  var region = Region { start: rng.below(3 * row_size), size: rng.below(4 * row_size) }
  _ = Arena.new(Shape.new(row_size, line_size), groups, region) catch RegionTooSmall(refusal) {
    region.size = refusal.least_size
  }

  World { line_size, sets, region, groups }
}

fn World.lines_of(self, address: Int, size: Int) -> List<Int> {
  first = address / @line_size
  List.filled_by((address + size - 1) / @line_size - first + 1, at => first + at)
}

// Returns the address and the load of every place where a block could go, lowest address first.
fn World.places(self, arena: Arena, used: Set<Int>, group: GroupId, size: Int) -> List<(Int, Int)> {
  var loads = List.filled(@sets, 0), places = List<(Int, Int)>()
  for line in used { loads[line % @sets] += 1 }

  end = @region.start + @region.size
  colors = arena.colors(group)
  for address in @region.start.round_up(@line_size)..end by @line_size {
    lines = @lines_of(address, size)
    last = lines[lines.size - 1]
    if (last + 1) * @line_size > end or last / @sets != lines[0] / @sets { continue }
    if lines.all(line => colors.has(line % @sets) and not used.has(line)) {
      places.push((address, lines.sum(line => loads[line % @sets])))
    }
  }

  places
}

fn expect_kept_apart(world: World, blocks: [Block]) {
  var users = Map<Int, Set<Int>>()
  for block in blocks {
    for line in world.lines_of(block.address, block.size) {
      users.get_or_insert(line % world.sets, Set()).add(block.group.index)
    }
  }

  for _, indexes in users {
    groups = indexes.keys().map(index => world.groups[index])
    expect groups.size == 1 or not groups.any(group => group.is_exclusive)
    expect groups.all(group => group.heat == groups[0].heat)
  }
}

// An arena, with the blocks that it has handed out and the lines that they cover.
type Trial { world: World, arena: Arena, blocks: List<Block> = [], used: Set<Int> = Set() }

fn Trial.new(world: World) -> Trial {
  shape = Shape.new(world.sets * world.line_size, world.line_size)
  Trial { world, arena: Arena.new(shape, world.groups, world.region) }
}

fn Trial.keep(edit self, take block: Block) {
  for line in @world.lines_of(block.address, block.size) { expect @used.add(line) }
  @blocks.push(block)
}

fn Trial.free_any(edit self, edit rng: random.Rng) { @free(rng.below(@blocks.size)) }

fn Trial.free(edit self, index: Size) {
  block = @blocks.swap_remove(index)
  for line in @world.lines_of(block.address, block.size) { _ = @used.swap_remove(line) }
  @arena.free(block)
}

fn Trial.allocate_any(edit self, edit rng: random.Rng) {
  declared = @world.groups[rng.below(@world.groups.size)]
  group = @arena.group(declared.name)
  longest = @arena.colors(group).count * @world.line_size
  size = 1 + rng.below(1 + rng.below(longest + 2 * @world.line_size))
  if size > longest {
    expect @arena.allocate(group, size) fails :too_long
    return
  }

  places = @world.places(@arena, @used, group, size)
  if places.is_empty() {
    expect @arena.allocate(group, size) fails :no_room
    return
  }

  block = @arena.allocate(group, size)
  expect block.size == size and block.offset == block.address - @world.region.start
  (_, load) = places.first_where(((address, _)) => address == block.address)
    else panic("the block isn't in a free place of its group's colors")
  match declared.heat {
    :hot => expect places.all(((_, other_load)) => load <= other_load)
    :bulk => expect block.address == places[0].0
  }

  @keep(block)
  expect_kept_apart(@world, @blocks)
}

test "any run of allocations and frees keeps the rules" (seed: u32) {
  var rng = random.new(seed), trial = Trial.new(random_world(edit rng))
  for _ in 0..60 {
    if trial.blocks.size > 0 and rng.below(4) == 0 {
      trial.free_any(edit rng)
    } else {
      trial.allocate_any(edit rng)
    }
  }
}

test "a run in a crowded region of two or three bands of 64 rows keeps the rules" (seed: u32) {
  set_time_limit(120s)
  var rng = random.new(seed)
  drawn = random_world(edit rng)
  sets = min(drawn.sets, 16)
  region = Region { ..drawn.region, size: rng.between(65 * sets, 140 * sets) * drawn.line_size }
  var trial = Trial.new(World { ..drawn, sets, region })

  for declared in drawn.groups {
    group = trial.arena.group(declared.name)
    loop {
      size = rng.between(1, trial.arena.longest_block(group))
      trial.keep(trial.arena.allocate(group, size) catch :no_room { break })
    }
  }

  for _ in 0..10 {
    for _ in 0..rng.below(4) { trial.free_any(edit rng) }
    for _ in 0..2 { trial.allocate_any(edit rng) }
  }
}

// Two arenas get the same calls, but only one of them gets those that are refused.
test "refusals change no later address, and lose no block" (seed: u32) {
  var rng = random.new(seed)
  world = random_world(edit rng)
  elsewhere = Region { start: world.region.start + 1, size: 2 * world.sets * world.line_size }
  var trial = Trial.new(world), twin = Trial.new(world)
  var other = Trial.new(World { ..world, region: elsewhere }), returned = 0

  for round in 1..=60 {
    name = world.groups[rng.below(world.groups.size)].name
    (group, foreign) = (trial.arena.group(name), other.arena.group(name))
    longest = trial.arena.longest_block(group)
    size = rng.between(1, longest)
    expect trial.arena.allocate(foreign, size) fails :foreign_group
    expect trial.arena.allocate(group, 0) fails :empty
    expect trial.arena.allocate(group, longest + 1) fails :too_long
    trial.arena.free(other.arena.allocate(foreign, size)) catch ForeignBlock { block: back } {
      other.arena.free(back)
      returned += 1
    }

    expect returned == round

    trial.keep(trial.arena.allocate(group, size) catch :no_room { continue })
    twin.keep(twin.arena.allocate(group, size))
    expect trial.blocks.map(block => block.address) == twin.blocks.map(block => block.address)
    if rng.below(3) == 0 {
      at = rng.below(trial.blocks.size)
      trial.free(at)
      twin.free(at)
    }
  }
}

// Resizes a block, and checks the answer against the places that there'd be without it. The block
// then comes last in the list. Returns the reason if it was refused.
fn Trial.resize(edit self, index: Size, size: Size) -> ResizeRefusal? {
  block = @blocks.swap_remove(index)
  (group, old_address, old_size) = (block.group, block.address, block.size)
  for line in @world.lines_of(old_address, old_size) { _ = @used.swap_remove(line) }
  longest = @arena.colors(group).count * @world.line_size
  places = if size > 0 { @world.places(@arena, @used, group, size) } else { [] }

  resized = @arena.resize(block, size) catch NotResized { reason, block: back } {
    expect places.is_empty()
    expect reason == if size == 0 { :empty } else if size > longest { :too_long } else { :no_room }
    expect (back.group, back.address, back.size) == (group, old_address, old_size)
    @keep(back)
    return reason
  }

  expect resized.group == group and resized.size == size
  expect resized.offset == resized.address - @world.region.start
  (_, load) = places.first_where(((address, _)) => address == resized.address)
    else panic("the block isn't in a free place of its group's colors")
  gains_lines = size.ceil_div(@world.line_size) > old_size.ceil_div(@world.line_size)
  if gains_lines and @world.groups[group.index].heat is :hot {
    expect places.all(((_, other_load)) => load <= other_load)
    expect (resized.address == old_address) == places.has((old_address, load))
  } else if places.any(((address, _)) => address == old_address) {
    expect resized.address == old_address
  } else {
    expect resized.address == places[0].0
  }

  @keep(resized)
  expect_kept_apart(@world, @blocks)
  none
}

// Half of the sizes are near the block's own, and a few are empty or too long.
fn Trial.any_new_size(self, edit rng: random.Rng, index: Size) -> Size {
  (block, near) = (@blocks[index], 2 * @world.line_size)
  if rng.below(2) == 0 {
    return rng.between(max(block.size - near, 0), block.size + near)
  }

  rng.between(0, @arena.longest_block(block.group) + near)
}

// Takes single lines until there's no room, and returns their addresses in order.
fn Trial.remaining_lines(edit self) -> List<Size> {
  var addresses = List<Size>()
  for declared in @world.groups {
    group = @arena.group(declared.name)
    loop {
      addresses.push((@arena.allocate(group, 1) catch :no_room { break }).address)
    }
  }

  addresses.sorted()
}

test "a run with resizes keeps the rules, and freeing its blocks gives back every line" (
  seed: u32,
) {
  var rng = random.new(seed), trial = Trial.new(random_world(edit rng))
  for _ in 0..60 {
    if trial.blocks.is_empty() or rng.below(3) == 0 {
      trial.allocate_any(edit rng)
    } else if rng.below(6) == 0 {
      trial.free_any(edit rng)
    } else {
      index = rng.below(trial.blocks.size)
      _ = trial.resize(index, trial.any_new_size(edit rng, index))
    }
  }

  while not trial.blocks.is_empty() { trial.free_any(edit rng) }
  var fresh = Trial.new(trial.world)
  expect trial.remaining_lines() == fresh.remaining_lines()
}

// The twin frees and allocates in place of each move, and never sees a refusal. Which row a hot
// block gets depends on the calls before it only if there are several bands of 64 rows.
test "a block moves exactly as if it were freed and allocated, and a refusal changes nothing" (
  seed: u32,
) {
  set_time_limit(120s)
  var rng = random.new(seed)
  drawn = random_world(edit rng)
  sets = min(drawn.sets, 16)
  region = Region { ..drawn.region, size: rng.between(65 * sets, 140 * sets) * drawn.line_size }
  world = World { ..drawn, sets, region }
  var trial = Trial.new(world), twin = Trial.new(world)

  group = trial.arena.group(world.groups[0].name)
  loop {
    size = rng.between(1, rng.between(1, trial.arena.longest_block(group)))
    trial.keep(trial.arena.allocate(group, size) catch :no_room { break })
    twin.keep(twin.arena.allocate(group, size))
  }

  for _ in 0..12 {
    index = rng.below(trial.blocks.size)
    (address, size) = (trial.blocks[index].address, trial.any_new_size(edit rng, index))
    if trial.resize(index, size) is not none {
      twin.blocks.push(twin.blocks.swap_remove(index))
    } else if trial.blocks[trial.blocks.size - 1].address == address {
      expect twin.resize(index, size) is none
    } else {
      twin.free(index)
      twin.keep(twin.arena.allocate(group, size))
    }

    freed = rng.below(trial.blocks.size)
    new_size = rng.between(1, trial.blocks[freed].size)
    trial.free(freed)
    twin.free(freed)
    trial.keep(trial.arena.allocate(group, new_size))
    twin.keep(twin.arena.allocate(group, new_size))
    expect trial.blocks.map(block => block.address) == twin.blocks.map(block => block.address)
  }
}

test "the listed hot blocks have their sets to themselves, if the cache has room" (seed: u32) {
  var rng = random.new(seed)
  drawn = random_world(edit rng)

  // Four groups of four blocks of three lines need 48 sets. The region holds a whole row.
  region = Region { start: drawn.region.start, size: 2 * 48 * drawn.line_size }
  world = World { ..drawn, sets: 48, region }
  var arena = Arena.new(Shape.new(48 * world.line_size, world.line_size), world.groups, region)

  var hot_blocks = world.groups
    .filter(group => group.heat is :hot)
    .flat_map(group => group.blocks.map(size => (arena.group(group.name), size)))
  rng.shuffle(edit hot_blocks)

  var sets_in_use = Set<Int>()
  for (group, size) in hot_blocks {
    block = arena.allocate(group, size)
    for line in world.lines_of(block.address, size) { expect sets_in_use.add(line % 48) }
  }
}
