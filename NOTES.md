# Notes

## Open questions
- **Will one program have several buffers, such as one for each radio?** SPEC.md has one. The first
  devices of two buffers have equal handles, so a frame that's queued on the wrong buffer goes to
  another guest, and nothing notices. To refuse that, `new` would have to take an id from the
  caller, or draw a random one, which needs a port.
- **What if one frame takes longer than the airtime limit?** It can happen when a device slows
  down. The limit wins: no burst is built, the caller is told how long the frame needs, and
  nothing overtakes it.
- **Is a frame ever given up on?** SPEC.md gives no retry limit or lifetime, so the buffer never
  drops one by itself. A guest who walks away keeps its slots and its turns until the caller drops
  its frames or disconnects it.
- **Should a device be told at once that a frame was dropped?** Only its next burst tells it. If it
  has no more frames, it goes on holding any that arrived behind the dropped one. The alternative is
  a burst with no frames, like 802.11's Block Ack Request.
- **May a sleeping phone fill the whole pool?** SPEC.md gives no share, so by default it may, and
  then every guest's frames are refused. The alternative is to make `max_frames` required.

## Rules that must always hold
1. No burst takes longer than its airtime limit at that device's current speed.
2. No burst reaches beyond its device's window.
3. Missed frames go ahead of new ones.
4. An acknowledged frame is released once, and is never sent again.
5. No frame is lost, copied or sent to another guest. It stays in the pool until it's
   acknowledged or the caller takes it back. A buffer can't be copied either.
6. Nothing is sent to a sleeping phone, and its frames are all there when it wakes.
7. The pool never grows. A frame that doesn't fit is handed back.
8. A call for one device leaves the others alone, and a call that fails changes nothing.

## Other rules
- A burst stops at the first frame that doesn't fit, even if a smaller one behind it would.
- A reply may acknowledge a frame from an earlier burst that its own burst left out.
- Setting the speed that a device already has, or waking one that's awake, changes nothing.
- If the device is at its `max_frames` and the pool is full too, the reason given is `:device_full`.
- A dropped frame's sequence number isn't used again. A burst's `start` tells the device to skip it.
