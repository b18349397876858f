// The life of a device's latest burst, which decides whether it lends its frames, and whether a
// reply uses tries.
//
//   When                                    The call         From                      To
//   A burst is built                        begin_next       :cut_short or :closed     :in_flight
//   The speed changes, or the window        cut_short        :in_flight                :cut_short
//     no longer has room for the burst
//   The device sleeps                       close            any                       :closed
//   The burst has a reply                   close_by_reply   :in_flight or :cut_short  :closed
//
// Only that last step uses tries, if the device has `max_tries`. So a reply uses none if it's
// repeated, or if the device has since slept or had another burst built.

must only panic explicitly

import ./window { Sequence }

pub type BurstState =
  | in_flight  // It lends its frames, and its device gets no other burst.
  | cut_short  // It's over, but has had no reply.
  | closed     // It has had a reply, the device has slept since, or there's been no burst yet.

pub type LatestBurst {
  pub readonly number: Int,    // A device's bursts are numbered from 1.
  pub readonly end: Sequence,  // The number after that of its last frame.
  pub readonly state: BurstState,
}

pub fn LatestBurst.new() -> LatestBurst { LatestBurst { number: 0, end: 0, state: :closed } }

// Whether the burst with this number may lend its frames.
pub fn LatestBurst.may_lend(self, number: Int) -> Bool {
  @state is :in_flight and number == @number
}

pub fn LatestBurst.begin_next(edit self, end: Sequence) {
  claim @number == old @number + 1 and @end == end and @state is :in_flight

  @number += 1
  @end = end
  @state = :in_flight
}

pub fn LatestBurst.cut_short(edit self) {
  if @state is :in_flight { @state = :cut_short }
}

pub fn LatestBurst.close(edit self) { @state = :closed }

// Takes a reply to the burst with this number. Returns whether that closed it, and so uses tries.
pub fn LatestBurst.close_by_reply(edit self, number: Int) -> Bool {
  claim result == (old self).awaits_reply_to(number)
  claim self == (old self).closed_if(number == old @number)

  if @state is :closed or number != @number { return false }
  @state = :closed
  true
}

// Whether a reply to the burst with this number would close it.
pub spec fn LatestBurst.awaits_reply_to(self, number: Int) -> Bool {
  @state is not :closed and number == @number
}

pub spec fn LatestBurst.cut_short_if(self, is_outdated: Bool) -> LatestBurst {
  if is_outdated and @state is :in_flight {
    LatestBurst { ..self, state: :cut_short }
  } else {
    self
  }
}

pub spec fn LatestBurst.closed_if(self, is_closing: Bool) -> LatestBurst {
  if is_closing { LatestBurst { ..self, state: :closed } } else { self }
}
