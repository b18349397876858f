test "a released slot is used again" {
  var pool = Pool<Text>.new(2)
  first = pool.store(3, "one")
  second = pool.store(3, "two")
  expect pool.room == 0
  expect pool.release(first) == "one"
  third = pool.store(5, "three")
  expect third.slot == first.slot
  expect pool.frame(second) == "two" and pool.frame(third) == "three"
}
