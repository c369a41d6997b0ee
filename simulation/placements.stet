// What a simulation knows about its blocks. There may be millions, and they're read at random, so
// each field takes only the bytes that its largest value needs. That's usually 7 or 8 for a block.

part proofs/placements

// `lines_before` counts the lines of the earlier blocks.
pub data Placed { group: Size, size: Size, color: Size, lines_before: Size }

const field_count = 4

const max_record_size = 8 * field_count

type Mask = Int where 0 <= it < 1 << 57
type Offset = Int where 0 <= it <= max_record_size - 8
type RecordSize = Int where 0 <= it <= max_record_size

pub type Placements {
  count: Size,
  // Where each field starts in a record, and which bits of the 8 bytes from there are its own.
  offsets: [Offset; field_count],
  masks: [Mask; field_count],
  record_size: RecordSize,
  // There are spare bytes at the end, so that the last record can be read like the others.
  bytes: List<u8>,
  pub readonly items: ProofOnly<List<Placed>>,
}
  claim @items.size == @count and is_layout(@offsets, @masks, @record_size)
  claim every index, placed in @items {
    every field in 0..field_count {
      holds(@bytes, index * @record_size + @offsets[field], @masks[field], placed.fields()[field])
    }
  }

fn Placed.fields(self) -> [Size; field_count] { [@group, @size, @color, @lines_before] }

// Makes room for `capacity` blocks, none of which has a field that's larger than in `largest`.
pub fn Placements.new(capacity: Size, largest: Placed) -> Placements {
  claim result.items.size == 0

  var offsets = [Offset(0); field_count]
  var masks = [Mask(0); field_count]
  var record_size: RecordSize = 0
  for field, value in largest.fields() {
    invariant every done in 0..field {
      offsets[done] + width_of(masks[done])
        <= if done + 1 < field { offsets[done + 1] } else { record_size }
    }

    width = value.bit_width().ceil_div(8)
    offsets[field] = record_size
    masks[field] = (1 << value.bit_width()) - 1
    record_size += width
  }

  bytes = List.filled(capacity * record_size + max_record_size, u8(0))
  Placements { count: 0, offsets, masks, record_size, bytes, items: proof_only([]) }
}

// Each field's store spills into the bytes after it, so they have to be written in order.
pub fn Placements.push(edit self, placed: Placed) {
  claim @items == old @items + [placed]

  start = @count * @record_size
  for field, value in placed.fields() {
    if (value & @masks[field]) != value { panic("no field is larger than it was said to be") }
    spec before = @bytes
    store(edit @bytes, start + @offsets[field], value, proof_only(@masks[field]))
    prove every done in 0..field {
      holds(@bytes, start + @offsets[done], @masks[done], placed.fields()[done])
    } by {
      still_holds(before, @bytes, start + @offsets[done], @masks[done], placed.fields()[done])
    }
  }

  @count += 1
  @items = proof_only(@items + [placed])
}

inline fn store(edit bytes: [u8], at: Size, value: Size, mask: ProofOnly<Mask>) {
  proved require value & mask == value
  claim holds(bytes, at, mask, value)
  claim every earlier in 0..at { bytes[earlier] == (old bytes)[earlier] }

  bytes.store_le64(at, u64(value))
}

pub inline fn Placements.get(self, index: Size) -> Placed? {
  claim result == @items.get(index)

  if index >= @count { return none }
  record = @bytes[index * @record_size..][..max_record_size]
  Placed {
    group: @field(record, 0),
    size: @field(record, 1),
    color: @field(record, 2),
    lines_before: @field(record, 3),
  }
}

inline fn Placements.field(self, record: [u8], field: Size) -> Size {
  require record.size == max_record_size

  Int(record.load_le64(@offsets[field]) & u64(@masks[field]))
}

// The number of bytes that a field with this mask needs.
spec fn width_of(mask: Mask) -> Int { (mask.bit_width() + 7) / 8 }

// Each field ends before the next starts.
spec fn is_layout(
  offsets: [Offset; field_count],
  masks: [Mask; field_count],
  record_size: Int,
) -> Bool {
  every field in 0..field_count {
    offsets[field] + width_of(masks[field])
      <= if field + 1 < field_count { offsets[field + 1] } else { record_size }
  }
}

spec fn holds(bytes: [u8], at: Int, mask: Mask, value: Int) -> Bool {
  opaque

  0 <= at <= bytes.size - 8 and bytes.load_le64(at) & u64(mask) == value
}
