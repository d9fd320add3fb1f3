# pagereturn
This package is for a service that should give memory back after a spike in traffic, without paying to fetch it all again a moment later. It hands out runs of pages from a region of bytes, and returns idle pages to a simulated operating system gradually, so a second spike finds most of them still there. It also remembers which pages are already zero, and doesn't clear them again.

## Getting started
Add it to a project with `stet add PATH/TO/THIS/FOLDER memory/pagereturn`. Then allocate runs, free them when you're done, and call `tick` regularly with the time that has passed. Memory only goes back during a tick.

```stet
import memory/pagereturn { Allocator, Options }

fn main() {
  var heap = Allocator.new(Options { pages: 4096, decay_time: 10s })

  run = heap.allocate_zeroed(1000)
  heap.edit_part(run, 0, 5).copy_from("hello")
  Console.print(heap.bytes(run)[..5].utf8_lossy())  // hello
  heap.free(run)

  report = heap.tick(5s)  // Halfway down the curve, half of the pages have gone back.
  Console.print("{report.resident_bytes} bytes")  // 2048000 bytes

  // The rest are reused, and only the one that was written is cleared.
  _ = heap.allocate_zeroed(400)
  Console.print("{heap.tick(1s).page_faults} faults")    // 0 faults
  Console.print("{heap.stats().cleared_pages} cleared")  // 1 cleared
}
```

In this folder, `stet run demo/main.stet` charts a service's memory through two spikes, and compares three decay times.

## Calls and options
A page is **live** while it's allocated. Freeing it makes it **dirty**, which means that it's free but still resident. A tick can then make it **returned**, so that it's no longer resident and reads as zero. All pages start out returned. Handing out a returned page counts as a **page fault**, and makes it resident.

| Call | What it does |
|-|-|
| `allocate(pages)` | Takes the shortest dirty run that fits, or else the shortest stretch of free pages of either kind. It takes the front, or the back if that leaves a growing run its room. The bytes may be an earlier run's. |
| `allocate_zeroed(pages)` | The same, and clears the pages that aren't known to be zero. |
| `resize(run, pages)` | Gives the run at its new size. The pages that both sizes have read as before, and added ones may hold an earlier run's bytes. |
| `resize_zeroed(run, pages)` | The same, and clears the added pages that aren't known to be zero. |
| `free(run)` | Makes the pages dirty. From then on, every call refuses the run. |
| `bytes(run)` | Lends the run's bytes for reading. |
| `edit_bytes(run)`, `edit_part(run, from, to)` | Lend bytes for writing. Just the pages that are lent stop being known to be zero. |
| `tick(elapsed)` | Moves the clock on, and returns the dirty pages that the curve no longer allows, oldest spike first. It reports resident bytes, the faults since the last tick, and any pages that are overdue. |
| `set_decay_time(time)`, `decay_time()` | Set and read the decay time that later ticks go by. |
| `stats()`, `page_state(page)`, `is_live(run)` | Say how things stand. |

**Use `edit_part` for small writes.** `edit_bytes` takes time in proportion to the run, however little you write, because it marks every page as no longer known to be zero.

**If your program has several allocators, give each its own `id`.** A run from an allocator with another id is refused with `not_live`, and never equals one of this allocator's. Allocators that share an id, as they do by default, can mistake each other's runs for their own, and then read, overwrite or free the wrong pages.

| Option | Default | What it sets |
|-|-|-|
| `pages` | | The size of the region, from 1 to 2^32 - 1, as far as the machine's memory allows. A region that it can't hold stops the program. |
| `page_size` | 4096 | The size of a page, in bytes. |
| `decay_time` | 10s | How long idle pages take to go back. With 0s, the next tick keeps nothing. It can be set again later. |
| `max_pages_per_tick` | 1024 | The most that one tick returns. If that leaves pages overdue, `tick(0s)` returns more without moving the clock. |
| `id` | 0 | Any integer. It tells this allocator's runs from another's. |

## When memory goes back
When a fraction x of the decay time has passed since some pages were freed, 1 - (6x⁵ - 15x⁴ + 10x³) of them may stay: 99% at a tenth, half at a half, and 1% at nine tenths. This curve moves in 200 steps. The total that it keeps is the **allowance**, and a tick returns the dirty pages beyond that, starting with the oldest spike. Those that its limit leaves for a later tick are **overdue**.

Each page that's reused lowers the allowance by one, or possibly by less while pages are overdue. It starts the curve again when it's next freed, so buffers that you keep using stay resident.

An idle page may wait a tenth of the decay time for the rest of its spike, so that what's left stays in one piece. A tick that leaves nothing overdue leaves no page that has been idle for more than the decay time and a tenth, which is 11 s by default. NOTES.md has the exact order in which pages go.

Three rules can cost you faults:
- **What's due is taken from the oldest pages,** whichever pages it's due from. So a large buffer that lies idle between uses can hurry a small spike, and then fault itself. Beside 100,000 pages that are reused every 0.5 s, a spike of 1,000 is gone in 4 s.
- **If no dirty run fits, the shortest free stretch wins,** however few of its pages are dirty. A request for 1,000 pages can fault on all of a returned hole, though a longer stretch has 975 dirty ones.
- **Pages freed since the last tick age by all of the next one.** After a quiet hour, `tick(1h)` also returns what you freed just before the call. So tick often, or tick before you free.

## Growing a buffer
```stet
import memory/pagereturn { Allocator, Options }

fn main() {
  var heap = Allocator.new(Options { pages: 4096 })
  var buffer = heap.allocate(1), used = 0
  for number in 0..100_000 {
    line = "{number}\n"
    if used + line.size > heap.bytes(buffer).size {
      buffer = heap.resize(buffer, 2 * buffer.pages)  // Keep the new run, since the old one is gone.
    }

    heap.edit_part(buffer, used, used + line.size).copy_from(line)
    used += line.size
  }

  // Give back what wasn't needed.
  buffer = heap.resize(buffer, used.ceil_div(heap.page_size()))
  Console.print("{buffer.pages} pages")                // 144 pages
  Console.print("{heap.stats().dirty_pages} dirty")    // 112 dirty
  Console.print("{heap.stats().copied_pages} copied")  // 0 copied
}
```

After a change of size, every call refuses the old run for good, as if it had been freed. The same size gives the same run, and a smaller run stays in place. A larger one takes the first of these that's possible:
1. It stays, if all the pages that it needs behind it are dirty.
2. It moves to the front of a dirty run that fits its whole new size, chosen as an allocation would.
3. It stays, if all the pages that it needs behind it are free.
4. It slides to the front of the stretch that it forms with the free pages on both sides, if that's long enough.
5. It moves to the front of the shortest free stretch that fits, chosen as an allocation would.

A live run is **growing** if its last change of size made it larger. If the dirty run or free stretch that an allocation chooses begins just behind a growing run, the allocation takes its back instead of its front. Other runs can still get in the way: one that was there first, one that moves there, or one that fills the gap. Each move copies the buffer, so **it's safest to grow by doubling.**

A resize fails with `RunError.not_live`, `AllocateError.invalid_size` or `AllocateError.out_of_memory`, in that order, and then the run is as it was. A move copies only the pages that aren't known to be zero, and `stats()` counts them in `copied_pages`.

## Giving memory back quickly
```stet
import memory/pagereturn { Allocator, Options }

fn main() {
  var heap = Allocator.new(Options { pages: 4096 })
  heap.free(heap.allocate(3000))

  // Memory is short, so keep nothing. A tick has a limit, so it can take several.
  usual = heap.decay_time()
  heap.set_decay_time(0s)
  while heap.tick(0s).overdue_pages > 0 {}
  Console.print("{heap.stats().dirty_pages} dirty")  // 0 dirty

  // Go back to the slow curve.
  heap.set_decay_time(usual)
  heap.free(heap.allocate(1000))
  Console.print("{heap.tick(5s).pages_returned} returned")  // 500 returned
}
```

Setting the time returns no page and changes no statistic. All of a tick goes by the time that was set last, so tick first if the time that has passed should count at the old pace. A negative time fails with `InvalidOptions.decay_time`.

For a gentler squeeze, set a short time such as 2s. Idle pages keep their place on the curve, so one that was halfway down has half of the new time left, and pages that are freed later get all of it. Pages that a tick has taken to the end of the curve stay there, even under a longer time. Wherever this page speaks of a fraction of the decay time, such as a tenth, it means that much of the way along the curve.

## Speed
Allocating and freeing never search through the runs, and take constant time on average. One allocation can take longer, since it visits each earlier `free` whose dirty pages it uses up, which happens once for each. Zeroing visits the run's pages, and so do `edit_bytes` and a resize that moves it. A resize in place costs what allocating or freeing the difference would. The tables take up to 65 bytes a page. These are from bench/main.stet (`stet build bench/main.stet -o tmp/bench`), on one core of a shared Xeon.

| Work | Time |
|-|-|
| A free and an allocation, at random in a half-full region of 64 MiB | 270 ns |
| The same in 4 GiB, and in 16 GiB, where the tables miss the cache | 750 ns, 880 ns |
| A resize in place by one page, for runs of up to 4 GiB | 65 ns |
| Changing the decay time | 25 ns |
| A tick with nothing to return | 1.7 µs |
| A tick that wipes and returns 1,024 scattered pages | 0.8 ms |

## What's proved, and what's only tested
The promises that matter most are proved, for every region and every sequence of calls.
- **Your data is safe.** Until you free or resize a run, none of its pages is returned or handed out again, and only your writes change its bytes. A resize keeps the bytes that both sizes have. A run from another allocator with the same id can still be mistaken for yours.
- **Dirty pages come first.** If enough of them lie side by side, an allocation or a resize to that size causes no fault.
- **Zeroed memory holds only zeros,** and so does a returned page. Clearing and copying skip the pages that are known to be zero.
- **A tick keeps to its limit.** It returns only dirty pages, and exactly as many as are over the allowance, up to `max_pages_per_tick`.
- **All idle memory goes back** if you repeat ticks of a whole decay time until nothing is overdue.

These are proved too.
- An allocation gets the best fit, and a resized run goes where the list above says.
- A request for a page or more is refused memory only if no free stretch is long enough, and a refused call changes nothing.
- A run is refused for good once it's freed or changes size, and no run is live in two allocators with different ids.
- The allowance is at least what the curve keeps of the pages that are still dirty, so reusing one spike can't use up the share of another that's untouched.
- A tick takes from the run with the oldest page, and a page that was freed in the last tenth of the decay time never goes ahead of one from an earlier step.
- A tick that leaves nothing overdue leaves no page a tenth past the end of the curve. Here a tick that's longer than the decay time counts as just the decay time.
- Setting the decay time changes no run, byte or statistic, and idle pages keep their place on the curve, to within a tiny rounding.
- The numbers in `stats()` and in a tick's report are exact, apart from the allowance.
- Allocating, resizing, freeing, ticking and setting the time always end, and allocate no memory of their own.

These are only tested, against a plain model and with simulated services in tests/, and on millions of pages in test/large.stet.
- **The allowance follows the curve on its way down,** and reuse lowers it by a page for each page. So it's only tested that memory goes back at the curve's pace, that busy buffers are kept, and that the 11 s hold when very long ticks count in full.
- Ticks at several paces add up to end the curve on the right microsecond.
- What's left of a spike serves larger requests, of 16 pages in the tests. A spike that's freed in scattered order, or from front to back, can be left in pieces, so a large request may still fault.
- A growing buffer is seldom copied while one scratch run comes and goes, and a resize in place does no work for the pages that it keeps.
- No other code writes zeros over pages that are known to be zero.
- Ties between runs, and the place where a tick cuts a run, follow NOTES.md.

The counters and the decay's own bookkeeping are checked as the program runs, and would panic if a number went out of range. It's proved that nothing else in a call can panic, though `Allocator.new` can run out of memory.

The claims are in pagereturn.stet, resize.stet and proved.stet, and words.stet defines most of their terms. A program that imports the package proves some of them again, so after you change a proof, run slow/importer.sh. It also runs the examples on this page.
