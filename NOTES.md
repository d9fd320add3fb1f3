# Notes

## Open questions about the spec
- **If no dirty run fits, should a mostly dirty stretch beat a shorter returned one?** Here the shortest stretch wins. So a request for 1,000 pages can fault on all of a returned hole, while 975 dirty pages elsewhere could have served it with 25 faults. Finding the dirtiest stretch would need a search.
- **Should pages that were freed since the last tick age by all of the next one?** Here they do, since the clock moves only in a tick. So `tick(1h)` after a quiet hour also returns what was freed just before the call, unless the caller ticks before it frees. Aging them from the end of the tick would keep every spike for one tick longer.
- **Should reuse lower the allowance by exactly a page for each page?** Here each tick takes only whole pages off the curve's counts, so it can be as little as half of that, if pages are reused one to a tick. The spare allowance is gone within the decay time. Counting fractions of pages would make it exact.
- **When does a page fault?** The spec doesn't say whether it's on allocation or on first touch. Here a returned page faults, and becomes resident, when it's handed out.
- **What if only dirty and returned pages together fit a request?** The spec speaks of runs that are one or the other. Here neighbors of both kinds are joined, since otherwise a request could fail in a region that's wholly free.
- **Which wins, the curve or the limit on a tick's work?** Here the limit does. The tick reports how many pages are overdue, and later ticks return them.

## Rules that must always hold
1. My live data stays as I wrote it: its pages are never returned, cleared or handed to anyone else.
2. If a dirty run fits my request, I get it, and pay for no page fault.
3. Memory that I ask to be zeroed holds only zeros, and so does a returned page.
4. A page that's known to be zero is never cleared again.
5. Idle memory goes back along the curve: no sooner than it says, to within one of its 200 steps, and all of it in the end, whatever else is busy and whatever I free beside it. Buffers that I keep reusing aren't returned in its place.
6. A tick never returns more pages than its limit, and what it reports is exact.
7. I'm refused memory only if no stretch of free pages is long enough.
8. A call that's refused changes nothing, and a run that I've freed is refused for good.
9. If my allocators have different ids, a run from one can never read, change or free anything in another.

## Other rules
- Pages count as freed at the start of the curve's current step, so they can go back up to a 200th of the decay time early.
- An idle page can wait for pages behind it in its run that were freed up to a tenth of the decay time later, so it can go back that much late.
- The allowance is rounded up, so the last page of a spike stays until the curve's last step.
- The curve counts pages by age. A reused page comes off the count for its own age, or if that's used up, off an older one.
- In the oldest page's run, a tick looks at the pages of the 32 hindmost frees, and takes the back of the hindmost that needn't wait. If they all have to, it takes the back of the oldest. It then chooses again.
- Of runs that fit equally well, the one that was last freed, split or merged is chosen. If a tick cut a run into two of them, it's the front one.
- Zeroed requests take dirty runs first too, even if those need clearing and a returned run wouldn't.
- A page that was lent for writing is no longer known to be zero, even if nothing or only zeros were written.
- Wiping a page as it's returned is the operating system's work, and isn't counted in `cleared_pages`.
- A request for fewer than 1 page, a tick of negative time and options out of range are refused.
