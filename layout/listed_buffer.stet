// What a group says about a buffer that it expects to hold. The sizes come from a caller, and their
// products can be as large as 2^112.

import ./shape { Shape }

// `count` records of `record_size` bytes. The group gets enough colors for a page to hold at least
// `least_per_page` of them, which is taken to be between 1 and `count`.
pub data ListedBuffer { record_size: Size, count: Size, least_per_page: Size = 1 }

pub fn ListedBuffer.is_empty(self) -> Bool { @record_size == 0 or @count == 0 }

// This is `not is_empty()` for a `proved require`, which mustn't reach ordinary code (see
// AGENTS.md). Users' claims may call it too.
pub spec fn ListedBuffer.has_bytes(self) -> Bool { @record_size > 0 and @count > 0 }

// Returns the size in bytes of the block that the group's colors have to allow. It's 0 if the
// buffer is empty.
pub fn ListedBuffer.least_page_size(self) -> i128 {
  claim result >= 0
  claim result == @least_records() * @record_size

  i128(min(max(@least_per_page, 1), @count)) * @record_size
}

// Returns how many lines the records would take if they were all in one piece.
pub fn ListedBuffer.total_lines(self, shape: Shape) -> i128 {
  claim (result - 1) * shape.line_size < @count * @record_size <= result * shape.line_size

  (i128(@count) * @record_size + shape.line_size - 1) / shape.line_size
}

// The least number of records that a full page has to hold.
pub spec fn ListedBuffer.least_records(self) -> Int {
  if @least_per_page > @count or @count == 0 { @count } else { max(@least_per_page, 1) }
}
