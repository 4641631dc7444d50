import system { FakeLog, FakeStdout }

test "the demo describes its map" {
  var stdout = FakeStdout.new()
  code = with Console = edit stdout, Log = FakeLog.new() { main() }
  expect code == 0
  expect stdout.out.utf8_lossy().lines() == [
    "bench     0FFFFF212 [intersects, within, covered_by]",
    "duck      FF0FFF212 [disjoint]",
    "footpath  1010F0212 [intersects, crosses]",
    "  reaches the park's edge at (0, 5/3)",
    "school    FF2F11212 [intersects, touches]",
    "  shares a fence with the park",
    "flood     212101212 [intersects, overlaps]",
    "  reaches the park's edge at (9, 10)",
    "A bow tie is refused: the shell of polygon 0 is twisted, goes twice around an area or has no width at (3/2, 3/2)",
  ]
}
