# Notes

## Rules that must always hold
1. My live data stays as I wrote it: its pages are never returned, cleared or handed to anyone else. A resize never loses or changes the bytes that I keep, or any other run's.
2. If a dirty run fits my request, I get it, and pay for no page fault. A run that I resize may take the dirty pages behind it instead.
3. Memory that I ask to be zeroed holds only zeros, and so does a returned page. A zeroed resize adds only zeros.
4. A page that's known to be zero is never cleared again, by an allocation or by a resize.
5. Idle memory goes back along the curve, whatever else I reuse or free beside it.
   - The total falls no sooner than the curve says, to within one of its 200 steps. Reusing one spike never takes away the allowance of another whose pages are all still dirty.
   - All of it goes back in the end. A tick that leaves nothing overdue leaves no page that has been idle for more than the decay time and a tenth.
   - Buffers that I keep reusing aren't returned in its place.
6. A tick never returns more pages than its limit, and what it reports is exact.
7. I'm refused memory only if no stretch of free pages is long enough. For a resize, the run's own pages count as free.
8. A call that's refused changes nothing. A run that I've freed, or whose size I've changed, is refused for good, even if I resize back.
9. If my allocators have different ids, a run from one can never read, change or free anything in another.
10. Setting the decay time changes only the pace, however often I do it. It touches no run, byte or statistic, and returns no page. Idle pages keep their place on the curve, and those that have reached its end stay there.

## Other rules

### Choosing pages
- Of runs that fit equally well, the one that was last freed, split or merged is chosen. If a tick cut a run into two of them, it's the front one.
- Zeroed requests take dirty runs first too, even if those need clearing and a returned run wouldn't.
- Pages that a resized run gains count as allocated. Then the pages that it gives up count as one free, made now. Pages that it holds both before and after count as neither.

### Zeros
- A page that was lent for writing is no longer known to be zero, even if nothing or only zeros were written.
- Wiping a page as it's returned is the operating system's work, and isn't counted in `cleared_pages`.
- When a page that's known to be zero moves, its new place is cleared only if it wasn't known to be zero before the call. That counts in `cleared_pages`, even for a plain resize.
- Pages that a resize gives up keep their bytes, and what's known of them.

### The allowance
- The allowance is rounded up, so the last page of a spike stays until the curve's last step.
- The curve counts pages by age, to a 2^30th of a page. A reused page comes off the count for its own age, which never falls below the pages of that age that are still dirty. The rest comes off the ages that keep more than they have dirty, youngest first. So while pages are overdue, reuse may lower the allowance by less than half a page for each page.

### Which pages go back
- A page's age counts from when it was freed, whatever happens beside it.
- A tick takes pages from the dirty run that holds the oldest one. It starts at the back of that run, and passes over pages that have to wait. Pages that were freed by one call always go from the back.
- A younger page may go before an older one only if they were freed in the same step of the curve, or else it has been idle for more than a tenth of the decay time. In that second case it must also have been freed at most a tenth later, or be due anyway, since more pages of its age are dirty than the curve keeps.
- Pages that are freed in the same step are equally old. So a buffer that's freed just behind a spike, in the same step, counts as part of it until it's next used.
- In the oldest page's run, a tick looks at the pages of the 32 hindmost frees, and takes the back of the hindmost that needn't wait. If they all have to, it takes the back of the oldest. It then chooses again.

### The clock
- Pages count as freed at the start of the curve's current step, so they can go back up to a 200th of the decay time early.
- A new decay time keeps the part of the current step that has passed. That part is rounded up to a 2^62nd of a step, but never to a whole step.
- A decay time that's replaced before any tick moves no page along the curve, even if it's 0 s.
- A tick with a decay time of 0 s takes every idle page to the end of the curve, and starts a fresh step.

### Refusals
- A request for fewer than 1 page, a tick of negative time and options out of range are refused. Of several bad options, the refusal names the first of `pages`, `page_size`, `decay_time` and `max_pages_per_tick`.
