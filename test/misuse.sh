#!/bin/sh
# The proofs are about one arena and the blocks that it handed out, so they rely on the compiler to
# refuse a copy or a forgery. Each program here differs in one line from one that compiles.
set -e
mkdir -p tmp
trap 'rm -f tmp/misuse.stet' EXIT
check() {
  cat > tmp/misuse.stet <<END
import ../coloring {
  Arena, Block, Buffer, ForeignBlock, ForeignBuffer, Group, GroupId, NotResized, Region, Shape,
}

fn main() {
  groups = [Group { name: "a", heat: :hot, blocks: [] }]
  var arena = Arena.new(Shape.new(512, 64), groups, Region { size: 512 })
  block = arena.allocate(arena.group("a"), 1)
  $1
  arena.free(block)
}
END
  stet check tmp/misuse.stet > tmp/misuse.txt 2>&1
}

refused() {
  if check "$1" || ! grep -q "error: $2" tmp/misuse.txt; then
    echo "expected the error $2 from: $1"
    cat tmp/misuse.txt
    exit 1
  fi
}

check 'Console.print("{block.address}")'
refused 'arena.free(block)' use-after-move
refused 'arena.free(copy block)' unmet-trait
refused 'var twin = copy arena; _ = twin.allocate(twin.group("a"), 1)' unmet-trait
refused 'arena.free(Block { group: block.group, address: 0, offset: 0, size: 1 })' private-field
refused '_ = arena.allocate(GroupId { index: 0, start: 0 }, 1)' private-field

# A refusal holds the block, so the same has to go for that.
after_refusal() {
  echo "arena.free(arena.allocate(block.group, 1)) catch ForeignBlock(refusal) { $1 }"
}

check "$(after_refusal 'arena.free(refusal.block)')"
refused 'arena.free(block) catch ForeignBlock {}' use-after-move
refused "$(after_refusal 'arena.free(refusal.block); arena.free(refusal.block)')" use-after-move
refused "$(after_refusal 'arena.free(refusal.block); fail refusal')" use-after-move
refused "$(after_refusal 'arena.free(copy refusal.block)')" unmet-trait
refused "$(after_refusal 'fail copy refusal')" unmet-trait
refused "$(after_refusal 'var back = refusal.block; back.size = 128; arena.free(back)')" private-field

# And for a buffer, whose pages mustn't come apart from it.
with_buffer() {
  echo "buffer = arena.allocate_buffer(block.group, 8, 2); $1; arena.free_buffer(buffer)"
}

check "$(with_buffer 'Console.print("{buffer.page(0).offset}")')"
refused "$(with_buffer 'arena.free_buffer(buffer)')" use-after-move
refused "$(with_buffer 'arena.free_buffer(copy buffer)')" unmet-trait
refused "$(with_buffer 'arena.free(buffer.page(0))')" type-mismatch
refused "$(with_buffer 'arena.free(buffer.block(0))')" not-public
refused "$(with_buffer 'arena.free_pages(buffer)')" not-public
refused 'var buffer = arena.allocate_buffer(block.group, 8, 2); buffer.count = 1' private-field
refused 'arena.free_buffer(Buffer { ..arena.allocate_buffer(block.group, 8, 2), count: 1 })' \
  private-field

after_buffer_refusal() {
  echo "arena.free_buffer(arena.allocate_buffer(block.group, 8, 2)) catch ForeignBuffer(e) { $1 }"
}

check "$(after_buffer_refusal 'arena.free_buffer(e.buffer)')"
refused "$(after_buffer_refusal 'arena.free_buffer(e.buffer); fail e')" use-after-move
refused "$(after_buffer_refusal 'fail copy e')" unmet-trait

# The claims speak of a page as a block, but code can't.
refused "$(with_buffer 'arena.free(buffer.as_block(0))')" proof-only-function

# A resize uses a block up, and its refusal holds the only one. It takes no buffer or page.
after_resize_refusal() {
  echo "_ = arena.resize(arena.allocate(block.group, 1), 0) catch NotResized(e) { $1 }"
}

check "$(after_resize_refusal 'arena.free(arena.resize(e.block, 2))')"
refused '_ = arena.resize(block, 2)' use-after-move
refused '_ = arena.resize(block, 0) catch NotResized {}' use-after-move
refused "$(after_resize_refusal 'arena.free(e.block); fail e')" use-after-move
refused "$(after_resize_refusal 'fail copy e')" unmet-trait
refused '_ = arena.resize(arena.allocate_buffer(block.group, 8, 2), 1)' type-mismatch
refused "$(with_buffer '_ = arena.resize(buffer.page(0), 1)')" type-mismatch
refused 'arena.release_lines(block, 0, 1)' not-public
