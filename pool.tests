test "a released slot is used again" {
  var pool = Pool<Text>.new(2, 1)
  first = pool.store(0, 3, "one")
  second = pool.store(0, 3, "two")
  expect pool.room == 0
  owner: ProofOnly<Owner> = proof_only(Owner { index: 0, sequence: 0 })
  expect pool.release(first, owner) == "one"
  third = pool.store(0, 5, "three")
  expect third.slot == first.slot
  expect pool.frame(second) == "two" and pool.frame(third) == "three"
}
