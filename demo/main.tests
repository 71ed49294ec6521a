import system { FakeStdout }

test "the kite is the only outlier" {
  var stdout = FakeStdout.new()
  with Console = edit stdout { main() }

  report = stdout.out.utf8_lossy()
  expect report.contains("center: 40.9 cm and 1941 g, at depth 4\n")
  expect report.lines().filter(line => line.starts_with("outlier")) == ["outlier: kite"]
}
