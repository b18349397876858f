test "nobody is due before any deadline is set" {
  expect Deadlines.new(each(0, 1, 2, 2000)).find_due(Duration.from_seconds(Int.max_value())) is none
}

test "any device can be found, from just the time of its deadline" {
  count = each(1, 2, 3, 7, 8, 2000)
  var deadlines = Deadlines.new(count)
  for index in 0..count {
    deadlines.set(index, 500)
    expect deadlines.find_due(499us) is none and deadlines.find_due(500us) == index
    deadlines.set(index, 501)
  }
}

test "it finds what a search of every device would" (count: u8, changes: List<(u8, u8, u8)>) {
  size = Int(count) + 1
  var deadlines = Deadlines.new(size), plain = List.filled(size, no_deadline)
  for (device, deadline, now) in changes {
    deadlines.set(device % size, deadline)
    plain[device % size] = deadline
    match deadlines.find_due(Int(now) * 1us) {
      some(index) => expect plain[index] <= now
      none => expect plain.all(other => other > now)
    }
  }
}
