import system { FakeLog, FakeStdout }

test "the demo simplifies and compares its formulas" {
  var stdout = FakeStdout.new()
  code = with Console = edit stdout, Log = FakeLog.new() { main() }
  expect code == 0
  expect stdout.out.utf8_lossy().lines() == [
    "basis: [x*u + y*v, x^2 + y^2 - 1, y^2*u - x*y*v - u]",
    "x^2 + 2*x*y + y^2 simplifies to 2*x*y + 1",
    "after a quarter turn it's -2*x*y + 1",
    "y^2*u^2 - 2*x*y*u*v + x^2*v^2 is the same as u^2 + v^2",
    "x differs from y",
    "the budget is too small to compare x with y",
    "x^3 = (x) * (x^2 + y^2 - 1) + (-x*y^2 + x)",
  ]
}
