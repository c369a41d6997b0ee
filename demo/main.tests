import system { FakeLog, FakeStdout }

test "coloring leaves the prices and the orders with no conflicts" {
  var stdout = FakeStdout.new()
  code = with Console = edit stdout, Log = FakeLog.new() { main() }
  expect code == 0
  expect stdout.out.utf8_lossy() == """
    prices has colors 0 to 127
    orders has colors 128 to 191
    log has colors 192 to 511

    group   accesses  colored conflicts  plain conflicts
    prices    20,000                  0            8,532
    orders    20,000                  0            4,863
    log       40,000             35,904           35,904
    total     80,000             35,904           49,299
    Simulated as a direct-mapped cache: one line in each set, whatever the ways.

    """
}
