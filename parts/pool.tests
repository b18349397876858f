test "a released slot is used again" {
  var pool = Pool<Text>.new(2)
  first = pool.store(3, "one")
  second = pool.store(3, "two")
  expect pool.room == 0
  expect pool.release(first) == "one"
  third = pool.store(5, "three")
  expect third.slot == first.slot
  expect pool.frame(second) == "two" and pool.frame(third) == "three"
}

type Side = left | right
type Step = push(Side) | pop(Side)

test "queues that share a pool each keep their own order" (steps: List<Step>) {
  var pool = Pool<Int>.new(5), queues = [Queue.new(), Queue.new()]
  var lists = [Deque<Int>(), Deque<Int>()]
  for number, step in steps {
    match step {
      :push(side) => if pool.room > 0 {
        entry = pool.store(u32(number), number)
        pool.push(edit queues[Int(side)], entry)
        lists[Int(side)].push_back(number)
      }
      :pop(side) => {
        expected = lists[Int(side)].pop_front()
        entry = pool.pop(edit queues[Int(side)])
        expect entry.map(found => Int(found.size)) == expected
        if entry is some(found) { expect pool.release(found) == expected }
      }
    }

    expect pool.room == 5 - lists[0].size - lists[1].size
  }
}
