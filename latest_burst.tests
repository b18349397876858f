// A device's second burst, whose last frame is number 4.
fn second_burst() -> LatestBurst {
  var latest = LatestBurst.new()
  latest.begin_next(3)
  latest.close()
  latest.begin_next(5)
  latest
}

test "only the latest burst lends, and only until it's cut short or closed" {
  var latest = second_burst()
  expect latest.may_lend(2) and not latest.may_lend(1) and latest.end == 5
  if each(true, false) { latest.cut_short() } else { latest.close() }

  expect not latest.may_lend(2)
}

test "only the latest burst's first reply closes it, whether or not it was cut short" {
  var latest = second_burst()
  if each(true, false) { latest.cut_short() }
  expect not latest.close_by_reply(1)
  expect latest.close_by_reply(2)
  expect not latest.close_by_reply(2)
}

test "cutting a closed burst short doesn't open it again" {
  var latest = second_burst()
  latest.close()
  latest.cut_short()
  expect not latest.close_by_reply(2)
}
