fn owner(sequence: Int) -> ProofOnly<Owner> { proof_only(Owner { index: 0, sequence }) }

test "a released slot is used again" {
  var pool = Pool<Text>.new(2, 1)
  first = pool.store(0, 3, "one", false)
  second = pool.store(0, 3, "two", false)
  expect pool.room == 0
  expect pool.release(first, owner(0)) == "one"
  third = pool.store(0, 5, "three", false)
  expect third.slot == first.slot
  expect pool.frame(second, owner(1)) == "two" and pool.frame(third, owner(2)) == "three"
}
