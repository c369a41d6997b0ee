// How a key holds a load and a column, and why the least key is the lightest run.

part of run_loads

spec fn load_in(key: u32, bits: ColumnBits) -> Int {
  opaque

  claim 0 <= result < Int(no_run) >> bits

  (key & ~no_run) >> bits
}

spec fn tag_in(key: u32, bits: ColumnBits) -> Int {
  opaque

  key & (no_run | ((u32(1) << bits) - 1))
}

spec fn tag_of(width: Int, first: Int, length: Int) -> Int {
  if first + length <= width { first } else { no_run }
}

spec fn is_key(key: u32, bits: ColumnBits, tag: Int, load: Int, is_written: Bool) -> Bool {
  if is_written { tag_in(key, bits) == tag and load_in(key, bits) == load } else { key == no_run }
}

spec fn changed(key: u32, bits: ColumnBits, load: Int, is_added: Bool) -> u32 {
  if is_added { key +% (u32.wrap(load) <<% bits) } else { key -% (u32.wrap(load) <<% bits) }
}

proof fn makes_key(load: u32, tag: u32, bits: ColumnBits) {
  require load < no_run >> bits, tag == no_run or tag < u32(1) << bits
  claim load << bits < no_run by bits
  claim load_in((load <<% bits) | tag, bits) == load
    and tag_in((load <<% bits) | tag, bits) == tag by bits
}

proof fn key_changes(key: u32, bits: ColumnBits, load: Int, is_added: Bool) {
  require 0 <= load <= max_short

  spec after = changed(key, bits, load, is_added)
  spec wanted = load_in(key, bits) + if is_added { load } else { -load }
  claim if load == 0 or 0 <= wanted < Int(no_run) >> bits {
    load_in(after, bits) == wanted and tag_in(after, bits) == tag_in(key, bits)
  } by bits
}

proof fn key_has_column(key: u32, bits: ColumnBits) {
  claim (key < no_run) == (tag_in(key, bits) < no_run) by bits
  claim if key < no_run {
    tag_in(key, bits) == key & ((u32(1) << bits) - 1) and load_in(key, bits) == key >> bits
  } by bits
}

proof fn keys_compare(a: u32, b: u32, bits: ColumnBits) {
  claim if a <= b < no_run {
    load_in(a, bits) < load_in(b, bits)
      or (load_in(a, bits) == load_in(b, bits) and tag_in(a, bits) <= tag_in(b, bits))
  } by bits
}

proof fn slots_differ(stride: Stride, column: Int, lines: Int) {
  require 0 <= column < stride - lanes, 1 <= lines <= max_short
  claim every length in 1..max_short + 1 {
    every first in 0..stride - lanes {
      (slot(stride, 0, first, length) == slot(stride, 0, column, lines))
        == (first == column and length == lines)
    }
  }
}

proof fn whole_run(loads: RunLoads, first: Int, length: Int) {
  require loads.is_ready(), first >= 0, 1 <= length <= max_short

  spec at = slot(loads.stride, 0, first, length)
  claim if first + length <= loads.width {
    loads.keys[at] >> loads.column_bits == loads.load(first, length)
  }

  if first + length <= loads.width { key_has_column(loads.keys[at], loads.column_bits) }
}

proof fn keys_are_in_order(loads: RunLoads, keys: [u32], length: Short, least: u32) {
  spec bits = loads.column_bits

  require loads.is_ready(), keys.size == loads.stride - lanes
  require every first in 0..keys.size {
    keys[first] == loads.keys[slot(loads.stride, 0, first, length)]
  }

  claim every first in 0..keys.size {
    (keys[first] < no_run) == (first + length <= loads.width)
      and (keys[first] >= no_run or keys[first] & ((u32(1) << bits) - 1) == first)
  } by {
    key_has_column(keys[first], bits)
  }

  claim every a in 0..keys.size {
    every b in 0..keys.size {
      if keys[a] == least and least <= keys[b] < no_run { loads.prefers(a, b, length) }
    }
  } by {
    keys_compare(keys[a], keys[b], bits)
  }
}

proof fn keys_change(before: RunLoads, after: RunLoads, column: Int, lines: Short, is_added: Bool) {
  spec (width, stride, bits) = (before.width, before.stride, before.column_bits)
  spec start = around_start(stride, 0, column)

  require before.is_ready(), after.width == width, 0 <= column <= width - lines
  require differ_in_vectors(before.keys, after.keys, stride, start)
  require every s in 0..max_short {
    every j in 0..lanes {
      after.keys[start + s * stride + j] == changed(
        before.keys[start + s * stride + j],
        bits,
        overlap(j, s + 1, reach, lines),
        is_added,
      )
    }
  }

  require every length in 1..max_short + 1 {
    every first in 0..width {
      if is_added {
        before.load(first, length) + overlap(first, length, column, lines) < before.limit()
      } else {
        before.load(first, length) >= overlap(first, length, column, lines)
      }
    }
  }

  claim after.is_ready()
  claim every length in 1..max_short + 1 {
    every first in 0..width {
      after.load(first, length)
        == before.load(first, length)
          + if is_added {
            overlap(first, length, column, lines)
          } else {
            -overlap(first, length, column, lines)
          }
    }
  }

  prove every length in 1..max_short + 1 {
    every first in 0..stride - lanes {
      after.keys[slot(stride, 0, first, length)] == changed(
        before.keys[slot(stride, 0, first, length)],
        bits,
        overlap(first, length, column, lines),
        is_added,
      )
    }
  }

  prove every length in 1..max_short + 1 {
    every first in 0..stride - lanes {
      tag_in(after.keys[slot(stride, 0, first, length)], bits) == tag_of(width, first, length)
        and after.load(first, length)
          == before.load(first, length)
            + if is_added {
              overlap(first, length, column, lines)
            } else {
              -overlap(first, length, column, lines)
            }
    }
  } by {
    key_changes(
      before.keys[slot(stride, 0, first, length)],
      bits,
      overlap(first, length, column, lines),
      is_added,
    )
  }
}
