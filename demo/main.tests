import system { FakeStdout }

test "the kite is the only outlier" {
  var stdout = FakeStdout.new()
  with Console = edit stdout { main() }

  report = stdout.out.utf8_lossy()
  expect report.contains("center: 40.9 cm and 1941 g, at depth 4\n")
  expect report.lines().filter(line => line.starts_with("outlier")) == ["outlier: kite"]
}

test "the kite is farthest out, and the anvil is screened as an outlier" {
  var stdout = FakeStdout.new()
  with Console = edit stdout { main() }

  report = stdout.out.utf8_lossy()
  expect report.contains(
    "outlier: kite\nfar out: kite, at distance 142891849570631/4451472757607\n"
  )
  expect report.contains("new: vase is ordinary, at distance 0.08 and depth 4\n")
  expect report.contains("new: anvil is an outlier, at distance 127.24 and depth 0\n")
  expect report.contains("loop: 12.0,400.0 44.0,2000.0 60.0,2900.0 80.0,4100.0 35.0,1750.0\n")
  expect report.contains("fence: -4.9,-639.6 50.3,2117.5 98.3,4817.5 74.3,3917.5 -9.7,-582.5\n")
}

test "the three parcels to recheck are the three that are farthest out" {
  var stdout = FakeStdout.new()
  with Console = edit stdout { main() }

  expect stdout.out.utf8_lossy().contains("recheck: boots, kite, stool, at fence factor 1.81\n")
}
