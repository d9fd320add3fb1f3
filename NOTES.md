# Notes

## Open questions about the spec
- **When does a page fault?** The spec doesn't say whether it's on allocation or on first touch. Here a returned page faults, and becomes resident, when it's handed out.
- **What if only dirty and returned pages together fit a request?** The spec speaks of runs that are one or the other. Here neighbors of both kinds are joined, since otherwise a request could fail in a region that's wholly free.
- **Which wins, the curve or the limit on a tick's work?** Here the limit does. The tick reports how many pages are overdue, and later ticks return them.

## Rules that must always hold
1. My live data stays as I wrote it: its pages are never returned, cleared or handed to anyone else.
2. If a dirty run fits my request, I get it, and pay for no page fault.
3. Memory that I ask to be zeroed holds only zeros, and so does a returned page.
4. A page that's known to be zero is never cleared again.
5. Idle memory goes back along the curve: no sooner than it says, and all of it in the end.
6. A tick never returns more pages than its limit, and what it reports is exact.
7. I'm refused memory only if no stretch of free pages is long enough.
