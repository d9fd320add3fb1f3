# Notes

## Open questions about the spec
- Should reuse lower the allowance by at least half a page for each page while pages are overdue? It can be less, since each page that's still dirty keeps its own share of the curve. Going lower could break rule 13, because spikes that are freed in the same step share one count. With nothing overdue, it's a whole page.

## Rules that must always hold
1. My live data stays as I wrote it: its pages are never returned, cleared or handed to anyone else.
2. If a dirty run fits my request, I get it, and pay for no page fault. A run that I resize may take the dirty pages behind it instead.
3. Memory that I ask to be zeroed holds only zeros, and so does a returned page. A zeroed resize adds only zeros.
4. A page that's known to be zero is never cleared again, by an allocation or by a resize.
5. Idle memory goes back along the curve: the total no sooner than it says, to within one of its 200 steps, and all of it in the end, whatever else is busy and whatever I free beside it. Buffers that I keep reusing aren't returned in its place.
6. A tick never returns more pages than its limit, and what it reports is exact.
7. I'm refused memory only if no stretch of free pages is long enough. For a resize, the run's own pages count as free.
8. A call that's refused changes nothing. A run that I've freed, or whose size I've changed, is refused for good, even if I resize back.
9. If my allocators have different ids, a run from one can never read, change or free anything in another.
10. A resize never loses or changes the bytes that I keep, or any other run's, even when it's refused.
11. Setting the decay time never touches my runs or their bytes, returns no page and changes no statistic.
12. Idle pages keep their place on the curve, however often I set the decay time. Those that have reached its end stay there.
13. Reusing one spike never takes away the allowance of another whose pages are all still dirty.
14. Whatever I reuse, a tick that leaves nothing overdue leaves no page that has been idle for more than the decay time and a tenth.
15. If I never make a run larger, my allocations take the front of the run or stretch that they choose.

## Other rules
- The curve sets the total of dirty pages, and what's due is taken from the oldest. So a large buffer that lies idle between uses can hurry a small spike, and then fault itself.
- If no dirty run fits, the shortest free stretch wins, however few of its pages are dirty.
- Dirty and returned neighbors join to fit a request.
- A returned page faults, and becomes resident, when it's handed out.
- Pages freed since the last tick age by all of the next one.
- Pages count as freed at the start of the curve's current step, so they can go back up to a 200th of the decay time early.
- An idle page may wait a tenth of the way along the curve, so that a spike stays in one piece. It waits for pages behind it in its run that were freed up to that much later, so by default idle pages are gone in 11 s.
- Pages that are freed in the same step are equally old. So a buffer that's freed just behind a spike, in the same step, counts as part of it until it's next used.
- The allowance is rounded up, so the last page of a spike stays until the curve's last step.
- A tick's limit wins over the curve. The tick reports how many pages are overdue, and later ticks return them.
- The curve counts pages by age, to a 2^30th of a page. A reused page comes off the count for its own age, which never falls below the pages of that age that are still dirty. The rest comes off the ages that keep more than they have dirty, youngest first.
- In the oldest page's run, a tick looks at the pages of the 32 hindmost frees, and takes the back of the hindmost that needn't wait. If they all have to, it takes the back of the oldest. It then chooses again.
- Of runs that fit equally well, the one that was last freed, split or merged is chosen. If a tick cut a run into two of them, it's the front one.
- Zeroed requests take dirty runs first too, even if those need clearing and a returned run wouldn't.
- A page that was lent for writing is no longer known to be zero, even if nothing or only zeros were written.
- Wiping a page as it's returned is the operating system's work, and isn't counted in `cleared_pages`.
- A request for fewer than 1 page, a tick of negative time, a negative decay time and options out of range are refused.
- A decay time that's replaced before any tick moves no page along the curve, even if it's 0 s.
- A new decay time keeps the part of the current step that has passed. So pages that are freed later can still go back up to a 200th of the new time early.
- That part is rounded up to a 2^62nd of a step when the time changes, but never to a whole step.
- A tick with a decay time of 0 s takes every idle page to the end of the curve, and starts a fresh step.
- A resize to the same size, or one that's refused, doesn't change whether a run is growing.
- Pages that a resized run gains count as allocated. Then the pages that it gives up count as one free, made now. Pages that it holds both before and after count as neither.
- When a page that's known to be zero moves, its new place is cleared only if it wasn't known to be zero before the call. That counts in `cleared_pages`, even for a plain resize.
- Pages that a resize gives up keep their bytes, and what's known of them.
