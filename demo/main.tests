import system { FakeLog, FakeStdout }

test "the phone gets every frame, and the pool ends up empty" {
  var stdout = FakeStdout.new()
  code = with Console = edit stdout, Log = FakeLog.new() { main() }
  expect code == 0
  expect stdout.out.contains("It got 48000 bytes in order, and 48 slots are free.")
}

test "bursts carry several times as much, and no guest is left out" {
  in_bursts = run_floor(64)
  expect delivered(in_bursts) > 5 * delivered(run_floor(1))
  expect in_bursts.all(guest => guest.delivered_bytes > 0)
}

test "a guest who walks out takes most of the air, unless there's a limit" {
  unlimited = run_walk_out(none, none)
  expect unlimited.collected == 0 and unlimited.wasted > 580ms

  limited = if each(true, false) { run_walk_out(4, none) } else { run_walk_out(none, 200ms) }
  expect limited.collected == 5 and limited.wasted < 120ms
  expect limited.laptop_bytes > 2 * unlimited.laptop_bytes
}
