// What a simulation knows about its blocks. There may be millions, and they're read at random, so
// each field takes only the bytes that its largest value needs. That's usually 7 or 8 for a block.

// `lines_before` counts the lines of the earlier blocks.
pub data Placed { group: Size, size: Size, color: Size, lines_before: Size }

const field_count = 4

const max_record_size = 8 * field_count

type Mask = Int where 0 <= it < 1 << 57
type Offset = Int where 0 <= it <= max_record_size - 8
type RecordSize = Int where 0 <= it <= max_record_size

pub type Placements {
  count: Size,
  // Where each field starts in a record, and which bits of the 8 bytes from there are its own.
  offsets: [Offset; field_count],
  masks: [Mask; field_count],
  record_size: RecordSize,
  // There are spare bytes at the end, so that the last record can be read like the others.
  bytes: List<u8>,
}

fn Placed.fields(self) -> [Size; field_count] { [@group, @size, @color, @lines_before] }

// Makes room for `capacity` blocks, none of which has a field that's larger than in `largest`.
pub fn Placements.new(capacity: Size, largest: Placed) -> Placements {
  var offsets = [Offset(0); field_count]
  var masks = [Mask(0); field_count]
  var record_size: RecordSize = 0
  for field, value in largest.fields() {
    width = value.bit_width().ceil_div(8)
    offsets[field] = record_size
    masks[field] = (1 << value.bit_width()) - 1
    record_size += width
  }

  bytes = List.filled(capacity * record_size + max_record_size, u8(0))
  Placements { count: 0, offsets, masks, record_size, bytes }
}

pub fn Placements.push(edit self, placed: Placed) {
  for field, value in placed.fields() {
    if value > @masks[field] { panic("no field is larger than it was said to be") }
    @bytes.store_le64(@count * @record_size + @offsets[field], u64(value))
  }

  @count += 1
}

pub inline fn Placements.get(self, index: Size) -> Placed? {
  if index >= @count { return none }
  record = @bytes[index * @record_size..][..max_record_size]
  Placed {
    group: @field(record, 0),
    size: @field(record, 1),
    color: @field(record, 2),
    lines_before: @field(record, 3),
  }
}

inline fn Placements.field(self, record: [u8], field: Size) -> Size {
  require record.size == max_record_size

  Int(record.load_le64(@offsets[field]) & u64(@masks[field]))
}
