import system { FakeLog, FakeStdout }

test "the demo ends with all three panels settled at the open position" {
  var stdout = FakeStdout.new()
  code = with Console = edit stdout, Log = FakeLog.new() { main() }
  expect code == 0
  expect stdout.out.utf8_lossy().ends_with("{"                    #     ".repeat(3).trim_end()}\n")
}
