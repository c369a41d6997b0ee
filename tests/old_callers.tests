// A program that uses no buffers has to build unchanged. This one names every field, case and
// failure that it can, so adding one to any of these types or calls would stop it from compiling.

import coloring {
  Arena, Block, ForeignBlock, Group, GroupError, Refusal, Region, RegionTooLarge, RegionTooSmall,
  Shape,
}
import conflicts { OutsideBlock, Report, Simulation }

fn open(shape: Shape, group: Group, size: Size) -> Arena
    fails GroupError | RegionTooLarge | RegionTooSmall {
  Group { name, heat, is_exclusive, blocks } = group
  Arena.new(shape, [Group { name, heat, is_exclusive, blocks }], Region { size })
}

fn outcome(group: Group, size: Size) -> Text {
  shape = Shape.new(512, 64)
  _ = open(shape, group, size) catch e {
    return match e {
      GroupError(error) => match error {
        :no_groups | :repeated_name(_) | :too_few_colors(_) => "bad groups"
        :block_too_long(name) => "{name} is too long"
      }
      RegionTooLarge {} => "too large"
      RegionTooSmall { group: name, least_size } => "{name} needs {least_size}"
    }
  }

  "made"
}

test "a caller can still list and match all that Arena.new fails with" {
  group = Group { name: "log", heat: :bulk, blocks: [128] }
  expect outcome(group, 128) == "made"
  expect outcome(group, 127) == "log needs 128"
  expect outcome(group, 1 << 56) == "too large"
  expect outcome(Group { ..group, blocks: [513] }, 128) == "log is too long"
}

fn is_lack_of_room(refusal: Refusal) -> Bool {
  match refusal {
    :foreign_group | :empty | :too_long => false
    :no_room => true
  }
}

fn simulate_and_free(edit arena: Arena, take blocks: List<Block>) -> Report
    fails OutsideBlock | ForeignBlock {
  var simulation = Simulation.new(arena, blocks)
  simulation.touch(0, 0, 1)
  simulation.touch_all(0)
  for block in take blocks { arena.free(block) }
  simulation.report
}

test "a caller can still list and match all that the calls on blocks fail with" {
  var arena = open(Shape.new(512, 64), Group { name: "log", heat: :bulk, blocks: [] }, 128)
  log = arena.group("log")
  block = arena.allocate(log, 128)
  expect arena.allocate(log, 1) fails Refusal(refusal) and is_lack_of_room(refusal)
  expect simulate_and_free(edit arena, [block]).total().accesses == 3
}
