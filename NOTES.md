# Notes

## Rules that must always hold
1. No burst takes longer than its airtime limit at that device's current speed.
2. No burst reaches beyond its device's current window, when it's built or while it's in flight.
   The first burst that's built after a window is changed is as long as it can be.
3. Missed frames go ahead of new ones.
4. A frame stays in the pool until it's acknowledged or the caller takes it back, even through a
   sleep or a change of window, and it keeps its number and its place in the order. It leaves once,
   so it's never both collected and released as acknowledged, and then it's never sent again.
5. No frame is copied or sent to another guest. A buffer can't be copied either.
6. Nothing is sent to a sleeping phone.
7. The pool never grows, and its memory is resident once the buffer is made. A frame that doesn't
   fit is handed back.
8. A call for one device leaves the others alone, and a call that fails changes nothing.
9. A device's window start never goes back. No frame before it is still in the pool, and a burst
   that's built now starts exactly there.
10. A buffer never acts on a device or a burst from a buffer with another id.
11. A frame is spent once it has used all its tries, or its age has reached its device's lifetime.
    No burst is built with a spent frame in it. Collecting takes every spent frame whose device has
    no burst in flight, and no other frame.
12. A burst uses at most one try of each of its frames, and none of any other frame. A new speed or
    window just before its reply leaves the same frames, with the same used tries, as one just
    after it.
13. The buffer's time never goes back.

## Other rules
- A burst is ahead of its device's window if it starts after the window does, or if its buffer had
  sent a later frame than this one has.
- Setting the speed that a device already has, or waking one that's awake, changes nothing.
- If the device is at its `max_frames` and the pool is full too, the reason given is `:device_full`.
- A frame that's too long for the airtime limit uses no tries, so only a lifetime can make it spent.
- A dropped frame's sequence number isn't used again. A burst's `start` tells the device to skip it.
