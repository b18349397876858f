import system { FakeLog, FakeStdout }

test "the phone gets every frame, and the pool ends up empty" {
  var stdout = FakeStdout.new()
  code = with Console = edit stdout, Log = FakeLog.new() { main() }
  expect code == 0
  expect stdout.out.contains("It got 48000 bytes in order, and 48 slots are free.")
}

test "bursts carry several times as much, and no guest is left out" {
  in_bursts = run_floor(64)
  expect delivered(in_bursts) > 5 * delivered(run_floor(1))
  expect in_bursts.all(guest => guest.delivered_bytes > 0)
}
