import system { FakeLog, FakeStdout }

test "the demo prints a plan, and the state that breaks a shorter one" {
  var stdout = FakeStdout.new()
  code = with Console = edit stdout, Log = FakeLog.new() { main() }
  expect code == 0
  expect stdout.out.utf8_lossy().lines() == [
    "round 1: ayr -> gateway, office -> ayr",
    "round 2: bath -> ayr",
    "round 3: cork -> bath",
    "my shorter plan is broken: round 2 loops if cork changes first: bath -> cork -> bath",
  ]
}
