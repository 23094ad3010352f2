import system { FakeLog, FakeStdout }

test "hindsight halves the doubt in the tunnel, and the wild fix is set aside" {
  var stdout = FakeStdout.new()
  code = with Console = edit stdout, Log = FakeLog.new() { main() }
  expect code == 0
  expect stdout.out.contains("     7    82.1 ± 3.5    82.0 ± 1.4\n")
  expect stdout.out.contains("gps: 5 of 6 readings used\n  second 7 was 14.3 deviations off\n")
}
