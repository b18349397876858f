// A plain version of one device's queue, written from SPEC.md with a list and no bitmaps, rings or
// budgets. It calls nothing in the package.

pub data PlainFrame {
  id: Int,
  sequence: Int,
  size: Int,
  age_micros: Int = 0,
  first_sent_in: Int? = none,
  tries_used: Int = 0,
}

pub data PlainBurst { number: Int, frames: List<PlainFrame>, bytes: Int, micros: Int }

pub data PlainSpent { id: Int, sequence: Int, is_out_of_tries: Bool, window_start: Int }

pub type Outcome = nothing | has_spent_frame | too_long(Int) | built(PlainBurst)

pub data PlainDevice {
  kbit_per_second: Int,
  preamble_micros: Int,
  window_size: Int,
  max_frames: Int?,
  max_tries: Int?,
  lifetime_micros: Int?,
  frames: List<PlainFrame> = [],
  next_sequence: Int = 0,
  burst_count: Int = 0,
  in_flight: Int? = none,
  last_sent: List<Int> = [],      // The ids of its latest burst's frames.
  answered: List<Int> = [],       // The numbers of the bursts that have had a reply.
  burst_count_at_sleep: Int = 0,  // How many had been built when it last went to sleep.
  is_asleep: Bool = false,
}

pub fn PlainDevice.enqueue(edit self, id: Int, size: Int) {
  @frames.push(PlainFrame { id, sequence: @next_sequence, size })
  @next_sequence += 1
}

pub fn PlainDevice.window_start(self) -> Int { @frames.first()?.sequence else @next_sequence }

pub fn PlainDevice.is_full(self) -> Bool { @max_frames is some(most) and @frames.size == most }

pub fn PlainDevice.is_ready(self) -> Bool {
  not @frames.is_empty() and @in_flight is none and not @is_asleep
}

pub fn PlainDevice.pass_time(edit self, micros: Int) {
  for edit frame in @frames { frame.age_micros += micros }
}

fn PlainDevice.is_spent(self, frame: PlainFrame) -> Bool {
  frame.tries_used == @max_tries or (@lifetime_micros is some(most) and frame.age_micros >= most)
}

pub fn PlainDevice.set_speed(edit self, kbit_per_second: Int, preamble_micros: Int) {
  if kbit_per_second != @kbit_per_second or preamble_micros != @preamble_micros {
    @in_flight = none
  }

  @kbit_per_second = kbit_per_second
  @preamble_micros = preamble_micros
}

fn PlainDevice.is_in_window(self, frame: PlainFrame) -> Bool {
  frame.sequence < @window_start() + @window_size
}

pub fn PlainDevice.set_window_size(edit self, window_size: Int) {
  @window_size = window_size
  if @frames.any(frame => @last_sent.has(frame.id) and not @is_in_window(frame)) {
    @in_flight = none
  }
}

pub fn PlainDevice.sleep(edit self) {
  @is_asleep = true
  @in_flight = none
  @burst_count_at_sleep = @burst_count
}

fn bytes_of(frames: [PlainFrame]) -> Int { frames.sum(frame => 4 + (frame.size + 3) / 4 * 4) }

fn PlainDevice.micros_of(self, frames: [PlainFrame]) -> Int {
  bits = 8 * bytes_of(frames)
  @preamble_micros + (bits * 1000 + @kbit_per_second - 1) / @kbit_per_second
}

pub fn PlainDevice.build(edit self, limit_micros: Int) -> Outcome {
  if not @is_ready() { return :nothing }
  if @frames.any(frame => @is_spent(frame)) { return :has_spent_frame }

  missed = @frames.filter(frame => frame.first_sent_in is not none)
  new = @frames.filter(frame => frame.first_sent_in is none)
  var chosen = (missed + new).filter(frame => @is_in_window(frame))
  while @micros_of(chosen) > limit_micros {
    if chosen.size == 1 { return :too_long(@micros_of(chosen)) }
    _ = chosen.pop()
  }

  @burst_count += 1
  number = @burst_count
  @in_flight = number
  @last_sent = chosen.map(frame => frame.id)
  for edit frame in @frames {
    if frame.first_sent_in is none and chosen.has(frame) { frame.first_sent_in = number }
  }

  :built(PlainBurst { number, bytes: bytes_of(chosen), micros: @micros_of(chosen), frames: chosen })
}

// The frames of a burst that may still go on the air, or none if it's over.
pub fn PlainDevice.chain(self, burst: PlainBurst) -> List<PlainFrame>? {
  if @in_flight != burst.number { return none }
  burst.frames.filter(sent => @frames.any(frame => frame.id == sent.id))
}

// Returns the ids of the frames that are released.
pub fn PlainDevice.acknowledge(edit self, burst: PlainBurst, bitmap: u64) -> List<Int> {
  var released = List<Int>()
  for frame in @frames {
    bit = frame.sequence - burst.frames[0].sequence
    was_sent = frame.first_sent_in is some(number) and number <= burst.number
    if was_sent and bit < 64 and (bitmap >> bit) % 2 == 1 { released.push(frame.id) }
  }

  @frames.retain(frame => not released.has(frame.id))
  if @in_flight == burst.number { @in_flight = none }

  is_first_reply = not @answered.has(burst.number)
  has_slept_since = burst.number <= @burst_count_at_sleep
  has_built_since = burst.number < @burst_count
  @answered.push(burst.number)
  if is_first_reply and not has_slept_since and not has_built_since {
    for edit frame in @frames {
      if burst.frames.any(sent => sent.id == frame.id) { frame.tries_used += 1 }
    }
  }

  released
}

// Looks at every frame, and doesn't take it that the spent ones are the oldest.
pub fn PlainDevice.collect(edit self) -> List<PlainSpent> {
  var collected = List<PlainSpent>()
  if @in_flight is not none { return collected }
  for spent in @frames.filter(frame => @is_spent(frame)) {
    @frames.retain(frame => frame.id != spent.id)
    collected.push(PlainSpent {
      id: spent.id,
      sequence: spent.sequence,
      is_out_of_tries: spent.tries_used == @max_tries,
      window_start: @window_start(),
    })
  }

  collected
}
