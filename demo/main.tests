import system { FakeLog, FakeStdout }

test "the demo groups, withdraws and regroups its fixes" {
  var stdout = FakeStdout.new()
  code = with Console = edit stdout, Log = FakeLog.new() { main() }
  expect code == 0
  expect stdout.out.utf8_lossy() == """
    08:00 begins place 0
    08:05 joins place 0
    08:10 begins place 1
    08:15 joins place 1, the nearest of [1, 0]
    08:20 is refused: component 0 of the key isn't finite
    09:00 begins place 2
    Within [plain(5), plain(5)]:
      place 0 at [100, 50]: 08:00, 08:05
      place 1 at [108, 49.5]: 08:10, 08:15
      place 2 at [300, 75]: 09:00
    08:00 is withdrawn
    Within [plain(5), plain(5)]:
      place 0 at [100, 50]: 08:05
      place 1 at [108, 49.5]: 08:10, 08:15
      place 2 at [300, 75]: 09:00
    Within [plain(10), plain(10)]:
      place 3 at [104, 51]: 08:05, 08:10, 08:15
      place 4 at [300, 75]: 09:00

    """
}
