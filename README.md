# pagereturn
A page-run allocator that gives idle memory back to a simulated operating system along a decay curve, and remembers which pages are already zero. After a spike, memory drains away gradually, so a second spike finds most of it still there.

Add it to a project with `stet add PATH/TO/THIS/FOLDER memory/pagereturn`.

```stet
import memory/pagereturn { Allocator, Options }

fn main() {
  var heap = Allocator.new(Options { pages: 4096, decay_time: 10s })

  run = heap.allocate_zeroed(1000)
  heap.edit_part(run, 0, 5).copy_from("hello")
  Console.print(heap.bytes(run)[..5].utf8_lossy())  // hello
  heap.free(run)

  report = heap.tick(5s)  // Halfway down the curve, half of the pages have gone back.
  Console.print("{report.resident_bytes} bytes")  // 2048000 bytes

  // The rest are reused, and only the one that was written is cleared.
  _ = heap.allocate_zeroed(400)
  Console.print("{heap.tick(1s).page_faults} faults")    // 0 faults
  Console.print("{heap.stats().cleared_pages} cleared")  // 1 cleared
}
```

`stet run demo/main.stet` charts a service's memory through two spikes, and compares three decay times.

## How it works
A page is **live** (allocated), **dirty** (free, but still resident) or **returned** (free, not resident, and reading as zero). All pages start out returned, and handing out a returned page counts as a page fault.

| Call | What it does |
|-|-|
| `allocate(pages)` | Takes the shortest dirty run that fits, or else the shortest stretch of free pages of either kind. The bytes may be an earlier run's. |
| `allocate_zeroed(pages)` | The same, and clears the pages that aren't known to be zero. |
| `free(run)` | Makes the pages dirty. From then on, every call refuses the run. |
| `bytes(run)` | Lends the run's bytes for reading. |
| `edit_bytes(run)`, `edit_part(run, from, to)` | Lend bytes for writing. Just the pages that are lent stop being known to be zero. |
| `tick(elapsed)` | Moves the clock on, and returns the dirty pages that the curve no longer allows, oldest first. It reports resident bytes, the faults since the last tick, and any pages that are overdue. |
| `stats()`, `page_state(page)`, `is_live(run)` | Say how things stand. |

| Option | Default | |
|-|-|-|
| `pages` | | From 1 to 2^32 - 1, as far as the machine's memory allows. A region that it can't hold stops the program. |
| `page_size` | 4096 | In bytes. |
| `decay_time` | 10s | With 0s, the next tick keeps nothing. |
| `max_pages_per_tick` | 1024 | If pages are overdue, `tick(0s)` returns more without moving the clock. |

When a fraction x of the decay time has passed since some pages were freed, 1 - (6x⁵ - 15x⁴ + 10x³) of them may stay: 99% at a tenth, half at a half, and 1% at nine tenths. The curve moves in 200 steps. Pages that are reused and freed again start over.

## Speed
Allocating and freeing never walk the runs or their pages. There are two exceptions: zeroing visits the run's pages, and a run that's made of both kinds of page visits each dirty run in it. The tables take up to 53 bytes a page. These are from bench/main.stet (`stet build bench/main.stet -o tmp/bench`), on one core of a shared Xeon.

| Work | Time |
|-|-|
| A free and an allocation, at random in a half-full region of 64 MiB | 150 ns |
| The same in 4 GiB, and in 16 GiB, where the tables miss the cache | 360 ns, 490 ns |
| A tick with nothing to return | 1 µs |
| A tick that wipes and returns 1,024 scattered pages | 0.8 ms |

## What's proved, and what's tested
Proved, for calls that don't panic:
- A tick lowers the count of dirty pages by just what it reports, and by no more than its limit. It never goes below the allowance that it reports, and stops above it only at the limit. Working out the allowance, and which pages go, is only tested.
- The curve's formula falls at every step, from keeping all to keeping none.
- A new run is live, and has the size that was asked for. `free` accepts exactly the runs that `is_live` does, and leaves the run not live. If it refuses, nothing changes.
- `allocate`, `allocate_zeroed`, `free` and `tick` never use the real heap.

Only tested, against a plain model with a state for each page (tests/model.tests), and on two million pages (test/large.stet):
- A live page is never returned, cleared or handed out twice.
- A dirty run that fits is always chosen first, and a request is refused only if no free stretch is long enough.
- Zeroed runs and returned pages hold only zeros, and a page that's known to be zero isn't cleared again.
- The allowance follows the curve, all idle memory goes back in the end, and the reports are exact.

Each call checks at run time that its run is live and its bytes are inside the run. Indexes and sums inside the package are checked at run time too.
