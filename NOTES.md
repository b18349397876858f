# Notes

## Open questions
None.

## Rules that must always hold
1. No burst takes longer than its airtime limit at that device's current speed.
2. No burst reaches beyond its device's current window, when it's built or while it's in flight.
3. Missed frames go ahead of new ones.
4. An acknowledged frame is released once, and is never sent again.
5. No frame is lost, copied or sent to another guest. It stays in the pool until it's
   acknowledged or the caller takes it back. A buffer can't be copied either.
6. Nothing is sent to a sleeping phone, and its frames are all there when it wakes, except for
   spent ones that the caller has collected.
7. The pool never grows, and its memory is resident once the buffer is made. A frame that doesn't
   fit is handed back.
8. A call for one device leaves the others alone, and a call that fails changes nothing.
9. A device's window start never goes back. No frame before it is still in the pool, and a burst
   that's built now starts exactly there.
10. A buffer never acts on a device or a burst from a buffer with another id.
11. No burst is built with a spent frame in it. A frame is spent once it has used all its tries, or
    its age has reached its device's lifetime.
12. Collecting takes every spent frame whose device has no burst in flight, and no other frame.
13. A frame leaves the pool once. It's never both collected and released as acknowledged.
14. The buffer's time never goes back.
15. Changing a window never removes, reorders or renumbers a frame.
16. The first burst that's built after a window is changed is as long as it can be.
17. A new speed or window just before a burst's reply leaves the same frames, with the same used
    tries, as one just after it.
18. A burst uses at most one try of each of its frames, and none of any other frame.

## Other rules
- A burst is ahead of its device's window, and so gives `:wrong_buffer` whatever its id, if it
  starts after the window does, or if its buffer had sent a later frame than this one has.
- A frame that's too long for the airtime limit is reported and never overtaken, and `next_ready`
  goes on naming its device.
- `max_frames` is optional, so without it a sleeping phone may fill the pool.
- A frame that's too long for the airtime limit uses no tries, so only a lifetime can make it spent.
- A burst stops at the first frame that doesn't fit, even if a smaller one behind it would.
- Setting the speed or the window size that a device already has, or waking one that's awake,
  changes nothing.
- A missed frame that's beyond a smaller window waits until the window reaches it, and is then sent
  as a retry. A reply can release it in the meantime.
- If the device is at its `max_frames` and the pool is full too, the reason given is `:device_full`.
- A dropped frame's sequence number isn't used again. A burst's `start` tells the device to skip it.
  There are no empty bursts, so to tell it sooner, the caller sends it `window_start`.
