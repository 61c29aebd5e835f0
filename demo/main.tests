import system { FakeLog, FakeStdout }

test "the demo prints its ledger, and the mistyped table's boundary" {
  var stdout = FakeStdout.new()
  code = with Console = edit stdout, Log = FakeLog.new() { main() }
  expect code == 0
  expect stdout.out.utf8_lossy().trim_end() == """
    Station       mGal  Difference
    Base      2142.508       0.000
    Bridge    2149.238       6.730
    Quarry    2266.767     117.529
    Ridge     2099.386    -167.381
    Base      2142.515      43.129
    Misclosure: 0.007 mGal, or 0.042 before drift
    A mistyped table: the intervals disagree at boundary 2200: the one below gives 2251.576 mGal, and the one above gives 2251.567 mGal
    """
}
