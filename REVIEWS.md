# Reviews

## 2027-01-07, at 3e1961e
**No bug found.**

### What was tried
All of it was done from a separate program that adds the package, as a user's would.
- 60 million random steps and 5 million bursts, for up to 70 guests, against a separate record of what each guest heard and what became of each frame. They mixed lost, late and repeated replies with changes of window and speed, sleeping, dropping and both limits.
- Fourteen types of frame, since the proofs are for two. They included optionals that are none, an empty record, NaN, a unique handle and an 11 KB array.
- The edges: speeds of 1 and 2^32 - 1 kbit/s, frames of 0 and 2^32 - 1 bytes, limits that are negative, exact, 1 us short or the longest Duration, the longest lifetime and time, 255 tries, and a buffer with no slots or devices.
- Size: 10 million frames for 2,007 devices, and 20 million for one, with a new window during each burst. Each took under a second. Connecting 20,000 devices took 0.2 s and 100,000 took 12 s, which is far more than one radio has.
- The demo's figures match README.md, and bench/main.stet's are close.
- Ten deliberate slips, in a copy. Eight stopped `stet prove` from passing. The other two never call the user's `release`, which README.md says is only tested.

### For the owner to decide
These look deliberate, but could hurt a user. Each was seen, with 100-byte frames at 54,000 kbit/s and a 2 ms limit unless it says otherwise.

1. **A smaller window can cost a guest its burst, which the ticket says it shouldn't.** With a window of 8 and 1 try, queue four frames, build a burst and set the window to 2. `chain` fails with `:burst_over`, and a reply of 0 uses no try. The ticket has that burst go on lending, and its reply count as usual. SPEC.md has no burst reach beyond its window. This is the open question in NOTES.md.
2. **A frame can be handed back while the radio may still be reading it.** Queue two frames, build a burst, reply 0 and build another. A late reply of `0b11` to the first releases both frames, with the second still in flight. `drop_oldest` and `disconnect` don't wait either. Nor does collecting, once a smaller window has ended the burst: with a lifetime of 1 ms, it gave nothing just before that change, and all four frames just after. A caller whose frames are DMA buffers could reuse one that's on the air.
3. **`max_tries` never runs out if each burst is ended before its reply.** With 1 try, build a burst, change the speed and then reply 0. After 1,000 rounds, nothing was spent. Shrinking the window past the burst does the same. So a radio that changes speed when a reply is overdue, and only then passes 0, keeps an absent guest's frames until their lifetime, if they have one.
4. **A burst that's never given a reply defeats a lifetime.** In a pool of 4, queue four frames with a window of 1 and a lifetime of 1 ms, and build a burst. A day later, collecting gives nothing and the pool is still full. README.md does say to pass 0.

Two more were seen, which the owner has already settled:
- With two buffers that have the same id, one's burst lent the other guest's frame, and its reply released that frame.
- A 1,500-byte frame at 1,000 kbit/s never fits 2 ms and uses no tries, so with only `max_tries` it holds up its guest for good.
