# Reviews

## 2027-01-07, at 398bfc0
I found one small bug, in the allowance. I saw no lost data, wrong zeros or panic.

The inputs below use 1-byte pages, the default options and ticks of 100 ms.

### Bug: reuse can leave most of its allowance behind, and later idle pages then go back late
**Input.**
1. In 22,002 pages, allocate 1,000 (Z), 1, 10,000 (A), 10,000 (B), 1 and 1,000 (C).
2. Free Z and A, and tick 10 times. Free B, and tick 50 times. Now 8,492 pages are dirty, and 8,492 are allowed.
3. Allocate 8,492, which reuses every dirty page, and tick 0 s.
4. Free C, and tick 30 times.

**Right answer.** NOTES.md says that reuse lowers the allowance by at least half a page for each page, so step 3 should allow at most 4,246. It also says that an idle page may wait a tenth of the way along the curve, and README.md gave that as the most that idle pages fall behind. C's are the only idle pages in step 4, so at most 943 should be dirty. The curve itself keeps 837.

**What it did.** Step 3 allows 5,000, with no page dirty. After step 4, all 1,000 of C's pages are still dirty. With 80 ticks in place of the 50, reusing all 674 dirty pages lowers the allowance by only 94. The harm is small, since the memory is only late: C is back on its curve 5 s after it's freed.

### For the owner to decide
Each of these follows from a rule in NOTES.md or README.md, but could hurt a user.
- **Should a large busy buffer hurry other idle pages?** Free a buffer of 100,000 pages and, apart from it, a spike of 1,000. Reuse and free the buffer every 0.5 s. The spike has 317 pages left at 3 s and none at 5 s, where its own curve keeps 837 and 500. If the buffer is reused every second, it's gone at 3 s. What's due from the buffer is taken from the oldest pages, as case 4 of the last ticket expects. But rule 5 says "no sooner than it says … whatever else is busy", which holds only for the total. Once the spike has gone, the buffer itself faults (1,462 faults by 10 s).
- **Should a spike that's freed from front to back stay in one piece?** Allocate 100 runs of 300 pages, and free them in that order, evenly over the first 30 of 50 ticks. The 22,231 dirty pages lie in 11 runs, and a request for 12,000 has 7,493 faults. Freed from back to front, they lie in one run, and it has none. README.md warned only of scattered frees over much more than a tenth of the decay time. Those within a tenth break up too: with 10,000 one-page runs freed in tests/spike.tests' scattered order over the first 10 of 50 ticks, 5,834 pages lie in 90 runs, and four requests for 1,000 have 1,524 faults.
- **Should README.md warn that `edit_bytes` takes time in proportion to the run?** On a run of 1 GiB, a million one-byte writes took 1.9 s by `edit_bytes`, and 13 ms by `edit_part`.
- **Should `not_live`'s message mention resizing?** A run that was replaced by a resize is refused with "the run was freed, or came from another allocator", and neither is so.

### What else I tried
- 6,000 random minute-long services, with bursts of allocating and freeing in queue, stack and random order, and ticks of 10 and 100 ms. No page stayed dirty for over 11 s.
- 20,000 spikes whose decay time changed before every tick, to anything from 1 ms to centuries and by way of 0 to 2 µs. Every report equaled that of an allocator with a fixed time.
- From 2 to 50 buffers that grow in turn, a page at a time, to a million pages in all. Each trial took under a second.
- Resizing and sliding the last run of a region of 2^28 pages. Regions of 2^32 - 1 pages and of 2^48 bytes were too large for the machine and stopped the program, as README.md says.
- slow/importer.sh, which passes.

## 2027-01-07, at 90f34a2
A second review, which looked where the first didn't. I found two small bugs in when pages go back, and a resize pattern that takes minutes, though it follows the rules. I saw no lost data, wrong zeros or panic.

The inputs use 1-byte pages, the default options and ticks of 100 ms, unless they say otherwise.

### Bug: after one spike is reused, another goes back in under half of the decay time
**Input.**
1. In 41,002 pages, allocate 20,000 (A), 1, 1,000 (M), 1 and 20,000 (B).
2. Free A, and tick 54 times. Free M, and tick once. Free B, and tick 19 times. Now 1,219 of A's pages are dirty, and all of M's and B's.
3. Allocate 20,000, which reuses B, and keep them.
4. Tick 26 times, and allocate 500.

**Right answer.** Rule 5 says that idle memory goes back no sooner than the curve says, whatever else is busy. M is never reused, and is 4.6 s old after the ticks of step 4, so 575 of its pages should be dirty, and the request shouldn't fault. That's what happens if M is freed two ticks later, just after B.

**What it did.** At 3 s old, M has 617 pages, where its curve keeps 837. At 4 s it has 39, against 683, and at 4.6 s it has none. The request for 500 has 500 faults. M's are the only dirty pages at each of those times, and none is overdue. So unlike in the first review's case of a busy buffer, the total is too low as well, and it falls while nothing is allocated or freed. NOTES.md does let a reused page come off an older count, but rule 5 makes no exception for that.

### Bug: an idle page can stay well past 11 s
**Input.**
1. In 12 pages, allocate 1 (A), 1 (B), 1 and 9 (C).
2. Free A, and tick 5 s. Free B and C, and tick 2.5 s, which returns B.
3. Three times, allocate 3 and tick 0 s. That reuses all of C.
4. Tick until A is returned.

**Right answer.** NOTES.md says that by default idle pages are gone in 11 s, so A should be.

**What it did.** A is the only dirty page after step 3, and stays until 15 s. The harm is slight. A search of about 2 million workloads in up to 600 pages found a page that stayed for 17.7 s, but never more than two at once past 11.5 s, and none that stayed for good.

### For the owner to decide
- **Should a growing buffer be copied whole at every step?** With 4 KiB pages in a region of 131,072, grow a run from 1 page to 16,384 (64 MiB), a page at a time, writing each new page and ticking 1 ms. Around every resize to an even size, allocate 4 pages of scratch just before it, and free them just after. The run moves 16,383 times, back and forth, and copies 134,209,536 pages. That takes **107 s, against 0.05 s** with no scratch, and it ends with 128 MiB resident. Half the size takes a quarter of the time. With scratch around a random tenth of the resizes, it takes 5 s. Each move follows the five places in README.md: the scratch lands just behind the run and pushes it out, and then the second place draws it back to its old pages. So I don't count it as a bug. But README.md times growth by one page at 65 ns, and doesn't warn of this. Should the order change, or should README.md say to grow by doubling, as its example does?

### What else I tried
- A new project that imports the package and makes every call, including those that slow/importer.sh leaves out. `stet prove --fresh`, `stet prove deps` and `stet release` pass there, and the release prints what `stet run` does.
- Misuse from that project: forging a run, copying the allocator, setting its `pages`, writing through `bytes`, keeping lent bytes across a free, and dropping a resize's result. The compiler refuses each.
- The longest decay time and tick, a change to 1 µs and back halfway down that curve, the greatest tick limit, and the least and greatest integers as sizes and offsets. The curve ended on the right microsecond, and each refusal was the right one.
- A tick's work in one dirty run of 4 million one-page frees, half of them too young to go. The slowest of 5,000 ticks took 0.15 ms.
