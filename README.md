# pagereturn
A page-run allocator that gives idle memory back to a simulated operating system along a decay curve, and remembers which pages are already zero. After a spike, memory drains away gradually, so a second spike finds most of it still there.

Add it to a project with `stet add PATH/TO/THIS/FOLDER memory/pagereturn`.

```stet
import memory/pagereturn { Allocator, Options }

fn main() {
  var heap = Allocator.new(Options { pages: 4096, decay_time: 10s })

  run = heap.allocate_zeroed(1000)
  heap.edit_part(run, 0, 5).copy_from("hello")
  Console.print(heap.bytes(run)[..5].utf8_lossy())  // hello
  heap.free(run)

  report = heap.tick(5s)  // Halfway down the curve, half of the pages have gone back.
  Console.print("{report.resident_bytes} bytes")  // 2048000 bytes

  // The rest are reused, and only the one that was written is cleared.
  _ = heap.allocate_zeroed(400)
  Console.print("{heap.tick(1s).page_faults} faults")    // 0 faults
  Console.print("{heap.stats().cleared_pages} cleared")  // 1 cleared
}
```

`stet run demo/main.stet` charts a service's memory through two spikes, and compares three decay times.

## How it works
A page is **live** (allocated), **dirty** (free, but still resident) or **returned** (free, not resident, and reading as zero). All pages start out returned, and handing out a returned page counts as a page fault.

| Call | What it does |
|-|-|
| `allocate(pages)` | Takes the shortest dirty run that fits, or else the shortest stretch of free pages of either kind. It takes the front, or the back if that leaves a growing run its room. The bytes may be an earlier run's. |
| `allocate_zeroed(pages)` | The same, and clears the pages that aren't known to be zero. |
| `resize(run, pages)` | Gives the run at its new size. The pages that both sizes have read as before, and added ones may hold an earlier run's bytes. |
| `resize_zeroed(run, pages)` | The same, and clears the added pages that aren't known to be zero. |
| `free(run)` | Makes the pages dirty. From then on, every call refuses the run. |
| `bytes(run)` | Lends the run's bytes for reading. |
| `edit_bytes(run)`, `edit_part(run, from, to)` | Lend bytes for writing. Just the pages that are lent stop being known to be zero. |
| `tick(elapsed)` | Moves the clock on, and returns the dirty pages that the curve no longer allows, oldest spike first. It reports resident bytes, the faults since the last tick, and any pages that are overdue. |
| `set_decay_time(time)`, `decay_time()` | Set and read the decay time that later ticks go by. |
| `stats()`, `page_state(page)`, `is_live(run)` | Say how things stand. |

**If your program has several allocators, give each its own `id`.** A run from an allocator with another id is refused with `not_live`, and never equals one of this allocator's. Allocators that share an id, as they do by default, can mistake each other's runs for their own, and then read, overwrite or free the wrong pages.

| Option | Default | |
|-|-|-|
| `pages` | | From 1 to 2^32 - 1, as far as the machine's memory allows. A region that it can't hold stops the program. |
| `page_size` | 4096 | In bytes. |
| `decay_time` | 10s | With 0s, the next tick keeps nothing. It can be set again later. |
| `max_pages_per_tick` | 1024 | If pages are overdue, `tick(0s)` returns more without moving the clock. |
| `id` | 0 | Any integer. It tells this allocator's runs from another's. |

When a fraction x of the decay time has passed since some pages were freed, 1 - (6x⁵ - 15x⁴ + 10x³) of them may stay: 99% at a tenth, half at a half, and 1% at nine tenths. The curve moves in 200 steps. It sets the total of dirty pages, and that falls no sooner than it says.

Each page that's reused lowers the total by one, and starts over when it's freed again. While pages are overdue it may lower it by less, since each page that's still dirty keeps its own share. Whatever is reused, a tick that leaves nothing overdue leaves no page that has been idle for more than the decay time and a tenth, which is 11 s by default.

A page's age counts from when it was freed, whatever happens beside it. A tick takes pages from the dirty run that holds the oldest one. It starts at the back of that run, so that what's left of a spike stays in one piece, and passes over pages that have to wait. A younger page may go before an older one only if:
- they were freed in the same step of the curve, or
- it has been idle for more than a tenth of the decay time, and either was freed at most a tenth later, or is due anyway, since more pages of its age are dirty than the curve keeps.

Three rules can cost you faults:
- **What's due is taken from the oldest pages,** whichever pages it's due from. So a large buffer that lies idle between uses can hurry a small spike, and then fault itself. Beside 100,000 pages that are reused every 0.5 s, a spike of 1,000 is gone in 4 s.
- **If no dirty run fits, the shortest free stretch wins,** however few of its pages are dirty. A request for 1,000 pages can fault on all of a returned hole, though a longer stretch has 975 dirty ones.
- **Pages freed since the last tick age by all of the next one.** After a quiet hour, `tick(1h)` also returns what you freed just before the call. So tick often, or tick before you free.

## Growing a buffer
```stet
import memory/pagereturn { Allocator, Options }

fn main() {
  var heap = Allocator.new(Options { pages: 4096 })
  var buffer = heap.allocate(1), used = 0
  for number in 0..100_000 {
    line = "{number}\n"
    if used + line.size > heap.bytes(buffer).size {
      buffer = heap.resize(buffer, 2 * buffer.pages)  // Keep the new run, since the old one is gone.
    }

    heap.edit_part(buffer, used, used + line.size).copy_from(line)
    used += line.size
  }

  // Give back what wasn't needed.
  buffer = heap.resize(buffer, used.ceil_div(heap.page_size()))
  Console.print("{buffer.pages} pages")                // 144 pages
  Console.print("{heap.stats().dirty_pages} dirty")    // 112 dirty
  Console.print("{heap.stats().copied_pages} copied")  // 0 copied
}
```

After a change of size, every call refuses the old run for good, as if it had been freed. The same size gives the same run, and a smaller run stays in place. A larger one takes the first of these that's possible:
1. It stays, if all the pages that it needs behind it are dirty.
2. It moves to the front of a dirty run that fits its whole new size, chosen as an allocation would.
3. It stays, if all the pages that it needs behind it are free.
4. It slides to the front of the stretch that it forms with the free pages on both sides, if that's long enough.
5. It moves to the front of the shortest free stretch that fits, chosen as an allocation would.

A live run is **growing** if its last change of size made it larger. If the dirty run or free stretch that an allocation chooses begins just behind a growing run, the allocation takes its back instead of its front. Other runs can still get in the way: one that was there first, one that moves there, or one that fills the gap. Each move copies the buffer, so **it's safest to grow by doubling.**

A resize fails with `RunError.not_live`, `AllocateError.invalid_size` or `AllocateError.out_of_memory`, in that order, and then the run is as it was. A move copies only the pages that aren't known to be zero, and `stats()` counts them in `copied_pages`.

## Giving memory back quickly
```stet
import memory/pagereturn { Allocator, Options }

fn main() {
  var heap = Allocator.new(Options { pages: 4096 })
  heap.free(heap.allocate(3000))

  // Memory is short, so keep nothing. A tick has a limit, so it can take several.
  usual = heap.decay_time()
  heap.set_decay_time(0s)
  while heap.tick(0s).overdue_pages > 0 {}
  Console.print("{heap.stats().dirty_pages} dirty")  // 0 dirty

  // Go back to the slow curve.
  heap.set_decay_time(usual)
  heap.free(heap.allocate(1000))
  Console.print("{heap.tick(5s).pages_returned} returned")  // 500 returned
}
```

Setting the time returns no page and changes no statistic. All of a tick goes by the time that was set last, so tick first if the time that has passed should count at the old pace. A negative time fails with `InvalidOptions.decay_time`.

For a gentler squeeze, set a short time such as 2s. Idle pages keep their place on the curve, so one that was halfway down has half of the new time left, and pages that are freed later get all of it. Pages that a tick has taken to the end of the curve stay there, even under a longer time. Wherever this page speaks of a fraction of the decay time, such as a tenth, it means that much of the way along the curve.

## Speed
Allocating and freeing never search through the runs, and take constant time on average. One allocation can take longer, since it visits each earlier `free` whose dirty pages it uses up, which happens once for each. Zeroing visits the run's pages, and so does a resize that moves it. A resize in place costs what allocating or freeing the difference would. The tables take up to 65 bytes a page. These are from bench/main.stet (`stet build bench/main.stet -o tmp/bench`), on one core of a shared Xeon.

| Work | Time |
|-|-|
| A free and an allocation, at random in a half-full region of 64 MiB | 270 ns |
| The same in 4 GiB, and in 16 GiB, where the tables miss the cache | 750 ns, 880 ns |
| A resize in place by one page, for runs of up to 4 GiB | 65 ns |
| Changing the decay time | 25 ns |
| A tick with nothing to return | 1.7 µs |
| A tick that wipes and returns 1,024 scattered pages | 0.8 ms |

## What's proved, and what's tested
These are proved for every region and every sequence of calls, resizes and changes of the decay time included, down to the bitmaps and the linked lists. The claims are in pagereturn.stet, resize.stet and proved.stet, and words.stet, src/decay.stet, src/placement.stet and src/return_order.stet define their terms.
- **Live data is safe.** Until you free or resize a run, none of its pages is returned or handed out again, and only your writes to that run change its bytes. A run from another allocator with the same id can still be mistaken for it.
- **A resize keeps your bytes.** The pages that both sizes have read as before, and no byte changes outside the resized run.
- **Allocators with different ids are kept apart.** No run is live in both, and each call refuses a run that isn't live with `not_live`.
- **Dirty pages come first.** If enough dirty pages lie side by side, an allocation gets only dirty pages. Neither it nor a resize to that size causes a fault.
- **Zeros are zeros.** A zeroed run holds only zeros, and so do a returned page and the pages that a zeroed resize adds.
- **Clearing and copying skip the pages that are known to be zero,** and `cleared_pages` and `copied_pages` count just the others. A page stays known until some of its bytes are lent for writing, or a resize copies a written page onto it. If its run moves, it's still known in its new place.
- **The best fit is chosen.** An allocation comes from a shortest dirty run that fits, or if there's none, from a shortest free stretch that does. It gets the back if that begins just behind a growing run, and otherwise the front. A run is growing from a resize that makes it larger, until one makes it smaller or it's freed. A resized run goes where the list above says.
- **A request is refused only** if it's for less than a page, or no stretch of free pages is long enough. For a resize, the run has to be live, and its own pages count as free. Otherwise it gets as many pages as it asked for.
- **A refused call changes nothing,** and nor does a resize to the same size. A run that was freed, or whose size was changed, is refused for good.
- **A tick returns only dirty pages,** and as many as are over its allowance, up to its limit. The allowance is how many dirty pages may stay, which it reports as `allowed_dirty_pages`.
- **Each dirty page has its share of the allowance.** A tick allows at least what the curve keeps of the pages that were dirty before it, each by its own age. So reusing one spike can't take away the allowance of another whose pages are all still dirty.
- **No page is left a tenth past the end of the curve** by a tick that reports nothing overdue, whatever has been reused. Here a tick that's longer than the decay time counts as just the decay time.
- **The oldest spike goes first.** A tick takes from the dirty run that holds the oldest page, and a younger page goes before an older one only in the two cases under "How it works". So a buffer that's reused within a tenth of the decay time never goes in place of pages that were freed in an earlier step. It can still lose pages once those have gone.
- **A tick takes only the back of a dirty run, unless younger pages are in the way.** Those are from a later step, and either were freed over a tenth of the decay time later, or have been idle for at most a tenth. Pages that were freed by one call go from the back, so the rest of them stay in one piece.
- **Nothing makes an idle page younger.** While a page stays dirty, no call changes when it counts as freed. The pages that a resize gives up count as freed together, by that call.
- **Setting the decay time changes only the pace.** Only a negative time is refused, and any other reads back until you set another. No run, byte or statistic changes, and each idle page keeps its place on the curve, to within a 2^62nd of a step. A tick for a fraction of the decay time then moves idle pages exactly that fraction of the way along it.
- **All idle memory goes back** if ticks of a whole decay time are repeated until none is overdue. The curve's formula falls at every step, from keeping all to keeping none.
- **The numbers are exact** in `stats()` and in a tick's report, apart from the allowance.
- Both kinds of allocation and of resize, `free`, `set_decay_time` and `tick` always end, and allocate no memory of their own.

The proofs stop at these, which are only tested. tests/model.tests predicts every answer from a plain model with a state for each page, tests/idle.tests, queue.tests, reuse.tests and spike.tests check what a service would notice, and test/large.stet drives two million pages.
- **The allowance** after a tick that's shorter than the decay time: that it's no more than the curve keeps, that it's no less once some of a spike has gone back, and that reuse lowers it by a page for each page. (It's proved that `free` gives the curve all of a run's pages, and a resize to a smaller size all that it gives up.) So it's only tested that memory goes back within a step of the curve, that busy buffers are kept, and that the bound of 11 s holds when ticks that are longer than the decay time count in full.
- **That ticks at several paces add up** to end the curve on the right microsecond, and that a tick at 0s starts a fresh step. tests/decay_time.tests and the model check these.
- **How many pages of an age the curve keeps,** which says whether a younger page is due anyway. The proof takes that as it is, though it's proved that the count of dirty pages of each age is exact. So it's only tested that idle pages are at most a tenth of the decay time behind on their way down the curve, and only for spikes that aren't reused.
- **That no other code writes zeros over known zeros,** which would leave no trace for a claim to see.
- **That what's left of a spike serves larger requests,** if it was freed over several steps. The tests ask for 16 pages at a time. A spike that's freed in scattered order, or from front to back, can be left in pieces, so a large request may fault though enough pages are dirty.
- **That a resize in place does no work for the pages that it keeps.** It's proved to leave their bytes alone, and test/large.stet times two million resizes.
- **That a growing buffer is seldom copied** while one scratch run comes and goes. tests/growing.tests checks this.
- **Which run is chosen** when several fit equally well, and just where a tick cuts a run whose back has to wait.

Each call checks at run time that its run is live and its bytes are inside the run, and refuses it otherwise. The counts of allocations, faults, and cleared and copied pages are checked at run time too, and would panic if a number went out of range. So is the decay's bookkeeping in src/decay.stet, where pages are freed or reused and where the clock moves. It's proved that nothing else in a call can panic, such as taking returned pages off the counts by age, though `Allocator.new` can run out of memory.

A program that imports the package proves some of these claims again. After you change a proof, run slow/importer.sh to check that it still can.
