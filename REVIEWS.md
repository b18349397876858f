# Reviews

## 2027-01-07, at 3e1961e
**No bug found.**

### What was tried
All of it was done from a separate program that adds the package, as a user's would.
- 60 million random steps and 5 million bursts, for up to 70 guests, against a separate record of what each guest heard and what became of each frame. They mixed lost, late and repeated replies with changes of window and speed, sleeping, dropping and both limits.
- Fourteen types of frame, since the proofs are for two. They included optionals that are none, an empty record, NaN, a unique handle and an 11 KB array.
- The edges: speeds of 1 and 2^32 - 1 kbit/s, frames of 0 and 2^32 - 1 bytes, limits that are negative, exact, 1 us short or the longest Duration, the longest lifetime and time, 255 tries, and a buffer with no slots or devices.
- Size: 10 million frames for 2,007 devices, and 20 million for one, with a new window during each burst. Each took under a second. Connecting 20,000 devices took 0.2 s and 100,000 took 12 s, which is far more than one radio has.
- The demo's figures match README.md, and bench/main.stet's are close.
- Ten deliberate slips, in a copy. Eight stopped `stet prove` from passing. The other two never call the user's `release`, which README.md says is only tested.

### For the owner to decide
These look deliberate, but could hurt a user. Each was seen, with 100-byte frames at 54,000 kbit/s and a 2 ms limit unless it says otherwise.

1. **A smaller window can cost a guest its burst, which the ticket says it shouldn't.** With a window of 8 and 1 try, queue four frames, build a burst and set the window to 2. `chain` fails with `:burst_over`, and a reply of 0 uses no try. The ticket has that burst go on lending, and its reply count as usual. SPEC.md has no burst reach beyond its window. This is the open question in NOTES.md.
2. **A frame can be handed back while the radio may still be reading it.** Queue two frames, build a burst, reply 0 and build another. A late reply of `0b11` to the first releases both frames, with the second still in flight. `drop_oldest` and `disconnect` don't wait either. Nor does collecting, once a smaller window has ended the burst: with a lifetime of 1 ms, it gave nothing just before that change, and all four frames just after. A caller whose frames are DMA buffers could reuse one that's on the air.
3. **`max_tries` never runs out if each burst is ended before its reply.** With 1 try, build a burst, change the speed and then reply 0. After 1,000 rounds, nothing was spent. Shrinking the window past the burst does the same. So a radio that changes speed when a reply is overdue, and only then passes 0, keeps an absent guest's frames until their lifetime, if they have one.
4. **A burst that's never given a reply defeats a lifetime.** In a pool of 4, queue four frames with a window of 1 and a lifetime of 1 ms, and build a burst. A day later, collecting gives nothing and the pool is still full. README.md does say to pass 0.

Two more were seen, which the owner has already settled:
- With two buffers that have the same id, one's burst lent the other guest's frame, and its reply released that frame.
- A 1,500-byte frame at 1,000 kbit/s never fits 2 ms and uses no tries, so with only `max_tries` it holds up its guest for good.

## 2027-01-07, again, at 5d5a125
**No bug found.** This looked where the review above didn't.

### What was tried
All but the last was done from a separate program that adds the package.
- The ticket's seven cases, written out afresh. Each gives the ticket's answer.
- Misuse: reading a chain or a lent frame after its reply, using the buffer or failing inside `release`, forging or editing a `Burst`, and copying a buffer by `Frozen`, `List.filled` or an array. The compiler refuses each.
- Frames that have a cleanup: 2.8 million of them, with guests roaming between two radios, refused frames, and buffers dropped with frames in them. Each was cleaned up once. That held too when `release` panicked, or waited past a deadline, in the middle of `acknowledge`, `disconnect` or `collect_spent`.
- The same roaming traffic as a plain build, a development build, JavaScript and Wasm. All four gave the same digest of their bursts and releases.
- Four threads that share one buffer through a locked port. Each of 4 million frames came out once.
- One device taken past sequence number 2^32, with its window changing and a late reply to its first burst repeated all along. No frame was misnumbered, and that reply released nothing.
- Memory after `new`, for six sizes of frame (see 1 below). Sizes too large to allocate stop the program in `new`, as README.md says.
- The commit before `set_window_size` against this one. The demo prints the same, and bench/main.stet's best of three runs is at most 7% slower for any load.

### For the owner to decide
These are beside the four above. Each was seen, with 100-byte frames at 54,000 kbit/s and a 2 ms limit unless it says otherwise.

1. **With large frames that are held inline, `new` reserves memory that the system only supplies later.** Take a pool of 1,024 frames of type `[u8; 11454]`. On Linux, the process has 9.8 MB resident after `new`, and 11.9 MB once the pool is full. With huge pages off, it goes from 4.5 to 11.9 MB, and for 4,096 of `[u8; 65535]`, from 17 to 263 MB. Frames of up to 4,096 bytes showed no such growth. Nothing is allocated after `new`, so the ticket's "all memory is still taken when the buffer is made" holds if taken means allocated. But c1fba95 mended the same thing for frames' times, and a small access point could run short in service and not at its start.
2. **One wrong time turns lifetimes off until the true time catches up.** Queue two frames for a sleeping phone with a lifetime of 5 s, in a pool of 8, and set the time a year ahead. Both are collected as too old, and each true time then fails with `:earlier_time`. Eight more frames never age, so a day later collecting gives nothing and the pool is full. README.md doesn't say to use a monotonic clock.
3. **A frame counts as sent once it's in a built burst, even if it was never lent.** Queue A to E, build a burst, and set the speed to 500 kbit/s before calling `chain`. The next burst has just A, marked as a retry. A reply with every bit set then releases all five, though B to E never went on the air. Without the first build, that reply releases only A. So a simulation that passes all ones for "everything arrived" can lose frames, and should pass `burst.frames`.
4. **A wrong size breaks the airtime limit with no warning.** Queue 64 lists of 1,500 bytes, each with a size of 100. One burst takes them all and says 1,027 us, where it needs 14.3 ms. README.md does say that sizes aren't checked.
5. **By default, one sleeping phone can shut out everyone.** In a pool of 8, queue eight frames for a sleeping phone that has `max_tries` but no `max_frames` or lifetime. A day later, another guest's frame is refused with `:pool_full`. README.md and NOTES.md both warn of this.
