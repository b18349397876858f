// What the buffer keeps for one connected device.
import ./airtime { Speed }
import ./backlogs { Backlogs, Queue, only_changed }
import ./pool { Entry, Pool }
import ./window { Window }

// The backlog has the frames that are beyond the window. It's empty whenever the window has room.
pub data Station {
  serial: Int,
  speed: Speed,
  max_frames: Size?,
  window: Window,
  backlog: Queue,
  burst_count: Int = 0,
  is_awaiting_reply: Bool = false,
  is_asleep: Bool = false,
}

pub fn Station.frame_count(self) -> Int { @window.held.count_ones() + @backlog.size }

pub fn Station.is_full(self) -> Bool { @max_frames is some(limit) and @frame_count() >= limit }

// Whether it has frames, and may be sent them now.
pub fn Station.is_ready(self) -> Bool {
  @window.held != 0 and not @is_awaiting_reply and not @is_asleep
}

// Whether this is its latest burst, and nothing has ended that yet.
pub fn Station.is_in_flight(self, burst_number: Int) -> Bool {
  @is_awaiting_reply and burst_number == @burst_count
}

internal fn Station.add(edit self, edit backlogs: Backlogs, entry: Entry) {
  proved require @agrees_with(backlogs)
  claim @agrees_with(backlogs) and @backlog.id == old @backlog.id
  claim only_changed(@backlog.id, old backlogs.lines, backlogs.lines)

  if @window.has_room() { @window.add(entry) } else { backlogs.push(edit @backlog, entry) }
}

// Hands over these frames of the window, oldest first, and refills the window from the backlog.
internal fn Station.release<Frame: Owned>(
  edit self,
  edit pool: Pool<Frame>,
  edit backlogs: Backlogs,
  frames: u64,
  release: fn(take Frame),
) {
  proved require @agrees_with(backlogs)
  claim @agrees_with(backlogs) and @backlog.id == old @backlog.id
  claim only_changed(@backlog.id, old backlogs.lines, backlogs.lines)
  claim @serial == old @serial
  claim every sequence in 0..old @window.end {
    @window.holds(sequence)
      == ((old @window).holds(sequence) and not has_bit(frames, sequence - old @window.start))
  }

  var rest = frames
  while rest != 0 {
    decreases rest

    release(pool.release(@window.entry(rest.trailing_zeros())))
    rest &= rest - 1
  }

  @window.remove(frames)
  spec slid = @window
  while @window.has_room() and backlogs.pop(edit @backlog) is some(entry) {
    // Refilling only gives out new numbers, so it can't bring back a frame that was released.
    invariant @window.end >= slid.end
    invariant every sequence in 0..slid.end { @window.holds(sequence) == slid.holds(sequence) }
    invariant backlogs.has(@backlog) and @backlog.id == old @backlog.id
    invariant only_changed(@backlog.id, old backlogs.lines, backlogs.lines)
    decreases @backlog.size

    @window.add(entry)
  }
}

pub spec fn Station.agrees_with(self, backlogs: Backlogs) -> Bool {
  backlogs.has(@backlog) and (@backlog.size == 0 or not @window.has_room())
}
