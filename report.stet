// What a simulation has counted, and how that prints.

part of conflicts

// `accesses` counts each line that an access covers. A conflict is a miss on a line that was in the
// cache until another took its set, so a line's first miss doesn't count.
pub data Tally {
  name: Text,
  accesses: Int = 0,
  colored_conflicts: Int = 0,
  plain_conflicts: Int = 0,
}

// Has a tally for each of the arena's groups, in order. It prints as a table, and then a line that
// says what kind of cache the counts are for.
pub data Report { groups: List<Tally> }

pub fn Report.total(self) -> Tally {
  Tally {
    name: "total",
    accesses: @groups.sum(group => group.accesses),
    colored_conflicts: @groups.sum(group => group.colored_conflicts),
    plain_conflicts: @groups.sum(group => group.plain_conflicts),
  }
}

Report is Shown {
  fn text(self) -> Text {
    var rows: List<List<Text>> = [["group", "accesses", "colored conflicts", "plain conflicts"]]
    for tally in @groups + [@total()] {
      counts = [tally.accesses, tally.colored_conflicts, tally.plain_conflicts]
      rows.push([tally.name] + counts.map(count => count.with_commas()))
    }

    table = unicode.format_table(rows, [:left, :right, :right, :right])
    table + "Simulated as a direct-mapped cache: one line in each set, whatever the ways."
  }
}
