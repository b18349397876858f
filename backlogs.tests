type Side = left | right
type Step = push(Side, u8) | pop(Side, u8)  // With how many times to do it.

test "queues that share the pages each keep their own order" (steps: List<Step>, capacity: u8) {
  var backlogs = Backlogs.new(capacity, 2), queues = [Queue.new(0), Queue.new(1)]
  var lists = [Deque<Entry>(), Deque<Entry>()], pushed: u32 = 0
  for step in steps {
    match step {
      :push(side, count) => for _ in 0..min(Int(count), capacity - lists[0].size - lists[1].size) {
        pushed += 1
        entry = Entry { slot: pushed, size: pushed * 2 }
        backlogs.push(edit queues[Int(side)], entry)
        lists[Int(side)].push_back(entry)
      }
      :pop(side, count) => for _ in 0..count {
        expect backlogs.pop(edit queues[Int(side)]) == lists[Int(side)].pop_front()
      }
    }

    expect queues[0].size == lists[0].size and queues[1].size == lists[1].size
  }
}

test "the pages last when every queue has one frame on its first page and one on its last" {
  full_pages = each(0, 1, 3)
  frames_each = full_pages * page_size + 2
  var backlogs = Backlogs.new(10 * frames_each, 10)
  var queues = List.filled_by(10, id => Queue.new(id))
  for edit queue in queues {
    for _ in 0..page_size - 1 {
      backlogs.push(edit queue, no_entry)
      _ = backlogs.pop(edit queue)
    }

    for _ in 0..frames_each { backlogs.push(edit queue, no_entry) }
  }

  expect queues.all(queue => queue.size == frames_each)
}
