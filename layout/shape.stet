// The geometry of a cache, which decides the color of each address, and the limits on a cache and
// on a region.

// This is a gigabyte of 64-byte lines in each way. The arena keeps a few words for every set.
pub const max_sets = 1 << 24

// The most lines that a region can have. A hot pool's loads and a simulation's tags then fit in 32
// bits, so that a vector holds more of them.
pub const max_lines = (1 << 32) - 1

// A number of neighboring colors.
pub type Width = Int where 1 <= it <= max_sets

// An address's color is the set that it maps to. Colors count up with each line of memory, and
// start again at 0 after `sets` lines.
pub type Shape { pub readonly line_size: Size, pub readonly sets: Width }
  where line_size.is_power_of_two()
  claim @sets * @line_size <= 1 << 56

pub Shape is Equal

pub type ShapeError = bad_line_size | bad_ways | bad_capacity | too_many_sets

pub ShapeError is Shown {
  fn text(self) -> Text {
    match self {
      :bad_line_size => "a cache's line size has to be a power of two"
      :bad_ways => "a cache needs at least one way"
      :bad_capacity => "a cache's capacity has to be a positive multiple of line size times ways"
      :too_many_sets => "a cache can have at most {max_sets} sets"
    }
  }
}

// Takes the numbers from a processor's data sheet, with sizes in bytes. The number of sets doesn't
// have to be a power of two.
pub fn Shape.new(capacity: Size, line_size: Size, ways: Size = 1) -> Shape fails ShapeError {
  claim if succeeds {
    result.line_size == line_size and result.sets * ways * line_size == capacity
  }

  if not line_size.is_power_of_two() { fail :bad_line_size }
  if ways == 0 { fail :bad_ways }
  lines = capacity / line_size
  if capacity == 0 or capacity % line_size != 0 or lines % ways != 0 { fail :bad_capacity }
  Shape { line_size, sets: Width.of(lines / ways) else fail :too_many_sets }
}

pub fn Shape.color_of(self, address: Size) -> Size { address / @line_size % @sets }

// Returns the number of the line that an address is in.
pub fn Shape.line_of(self, address: Size) -> Size {
  claim result == address / @line_size

  address >> @line_size.trailing_zeros()
}

// Returns `line / sets` and `line % sets`, without dividing if it can.
pub fn Shape.row_and_color(self, line: Size) -> (Size, Size) {
  claim result.0 == line / @sets and result.1 == line % @sets

  if @sets.is_power_of_two() { return (line >> @sets.trailing_zeros(), line & (@sets - 1)) }
  (line / @sets, line % @sets)
}

// Returns the number of lines in a block that starts on a line's first byte.
pub fn Shape.lines_in(self, size: Size) -> Size {
  claim (result - 1) * @line_size < size <= result * @line_size

  // Users' proofs need this to be spelled out. See `lines_of`.
  claim result == (size + @line_size - 1) / @line_size

  (size + @line_size - 1) >> @line_size.trailing_zeros()
}

// What `lines_in` has to return. Specs and claims use this, so that they don't rest on that code.
// Three spell it out, since with this call a user's proof passes the prover's limit. In
// test/users/own_claims.stet, that's `touch_byte` for the claim on `lines_in`, and `has_least_page`
// for `could_place` and `first_page_lines`.
pub spec fn lines_of(shape: Shape, size: Int) -> Int {
  (size + shape.line_size - 1) / shape.line_size
}
