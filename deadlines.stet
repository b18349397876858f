// Finds a device whose deadline has come, without asking each one.

must only panic explicitly

part proofs/deadlines

// In microseconds of the buffer's time. A time plus a lifetime can be too much for a Duration.
pub type Deadline = Int

pub const no_deadline = Int.max_value()

// A tournament tree. Node 1 is the root, and node i's children are nodes 2i and 2i + 1. With n
// devices, node `n + i` is device i's deadline, and `earliest` has the nodes before those.
pub type Deadlines { pub readonly by_device: List<Deadline>, earliest: List<Deadline> }
  claim @earliest.size == @by_device.size
  claim every node in 1..@earliest.size { is_settled(@earliest, @by_device, node) }

pub fn Deadlines.new(device_count: Size) -> Deadlines {
  claim result.by_device.size == device_count
  claim every deadline in result.by_device { deadline == no_deadline }

  Deadlines {
    by_device: List.filled(device_count, no_deadline),
    earliest: List.filled(device_count, no_deadline),
  }
}

internal fn Deadlines.set(edit self, index: Size, deadline: Deadline) {
  proved require index < @by_device.size
  claim @by_device == (old @by_device).with_item_at(index, deadline)

  @by_device[index] = deadline
  var node = (@earliest.size + index) / 2
  while node >= 1 {
    invariant every other in 1..@earliest.size {
      other == node or is_settled(@earliest, @by_device, other)
    }

    decreases node

    left = deadline_of(@earliest, @by_device, 2 * node)
    right = deadline_of(@earliest, @by_device, 2 * node + 1)
    if @earliest[node] == min(left, right) { break }
    @earliest[node] = min(left, right)
    node /= 2
  }
}

// A device whose deadline is now or earlier. If there's none, this only looks at the root.
pub fn Deadlines.find_due(self, now: Duration) -> Size? {
  claim match result {
    some(index) => index < @by_device.size and @by_device[index] <= now.micros()
    none => every deadline in @by_device { deadline > now.micros() }
  }

  // If the root isn't due, no device is.
  prove every index, deadline in @by_device {
    deadline_of(@earliest, @by_device, 1) <= deadline
  } by {
    root_is_earliest(self, @earliest.size + index)
  }

  if @by_device.is_empty() or deadline_of(@earliest, @by_device, 1) > now.micros() { return none }
  var node = 1
  while node < @earliest.size {
    invariant deadline_of(@earliest, @by_device, node) <= now.micros()
    decreases 2 * @earliest.size - node

    node *= 2
    if deadline_of(@earliest, @by_device, node) > now.micros() { node += 1 }
  }

  node - @earliest.size
}

fn deadline_of(earliest: [Deadline], by_device: [Deadline], node: Int) -> Deadline {
  proved require 0 <= node < earliest.size + by_device.size

  if node < earliest.size { earliest[node] } else { by_device[node - earliest.size] }
}

// Whether this node has the earlier of its children's deadlines.
spec fn is_settled(earliest: [Deadline], by_device: [Deadline], node: Int) -> Bool {
  nodes = earliest + by_device
  nodes.get(2 * node) is some(left)
    and nodes.get(2 * node + 1) is some(right)
    and earliest.get(node) == min(left, right)
}
