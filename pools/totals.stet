// The vector loops on a hot pool's totals. Total c is the load of all the columns before c, so a
// run's load takes one subtraction.

import ../layout/shape { Width }

pub const minus_one = u32.max_value()

// Adds `change`, modulo 2^32, to the load of each column of a run. `totals` starts with the first
// total that includes the run's first column.
pub simd fn add_load(edit totals: [u32], lines: Width, change: u32) {
  proved require lines <= totals.size and (change == 1 or change == minus_one)
  claim never panics
  claim every at in 0..totals.size {
    totals[at] == moved((old totals)[at], min(at + 1, lines), change)
  }

  var added: u32 = 0
  for done, edit total in totals[..lines] {
    invariant added == moved(0, done, change)

    added +%= change
    total +%= added
  }

  for edit total in totals[lines..] { total +%= added }
}

// Returns the first column of the least loaded run, whether or not it has room. The two slices have
// the total load before each run's start, and before its end.
pub simd fn lightest_of_all(starts: [u32], ends: [u32]) -> Size {
  require starts.size == ends.size
  proved require starts.size > 0
  claim never panics
  claim terminates
  claim result < starts.size
  claim every column in 0..starts.size {
    ends[result] -% starts[result] <= ends[column] -% starts[column]
  }

  claim every column in 0..result {
    ends[result] -% starts[result] != ends[column] -% starts[column]
  }

  // The totals never fall, so these differences don't wrap.
  var least = u32.max_value()
  for column in 0..starts.size {
    invariant every seen in 0..column { least <= ends[seen] -% starts[seen] }
    invariant if column == 0 {
      least == u32.max_value()
    } else {
      any seen in 0..column { least == ends[seen] -% starts[seen] }
    }

    least = min(least, ends[column] -% starts[column])
  }

  // A loop that stops at the first match isn't vectorized, so this one tests 32 runs at a time.
  var at: Size = 0
  while at + 32 <= starts.size {
    invariant at <= starts.size and every seen in 0..at { ends[seen] -% starts[seen] != least }

    var found: u32 = 0
    for k in 0..32 {
      invariant every j in 0..32 {
        has_bit32(found, j) == (j < k and ends[at + j] -% starts[at + j] == least)
      }

      found |= if ends[at + k] -% starts[at + k] == least { u32(1) << k } else { 0 }
    }

    if found != 0 { return at + found.trailing_zeros() }
    at += 32
  }

  for column in at..starts.size {
    if ends[column] -% starts[column] == least { return column }
  }

  panic("there's at least one run")
}

pub spec fn moved(total: u32, count: Int, change: u32) -> u32 {
  if change == 1 { total +% u32.wrap(count) } else { total -% u32.wrap(count) }
}
