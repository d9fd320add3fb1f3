// A service takes a spike of traffic, and a smaller one three seconds later. This shows its memory
// second by second, and then compares three decay times.
import pagereturn { Allocator, Options, Run }

const mebibyte = 1 << 20
const pages_per_request = 16
const ticks_per_second = 10

// The requests that are in progress during each second.
const traffic = [32, 32, 1024, 32, 32, 768, 32, 32, 32, 32, 32, 32, 32, 32, 32, 32, 32, 32]

// The memory at the end of a second, and the faults during it.
data Sample { live_bytes: Int, resident_bytes: Int, page_faults: Int }

fn serve(decay_time: Duration) -> List<Sample> {
  var heap = Allocator.new(Options { pages: 16_384, decay_time })
  var buffers = List<Run>(), samples = List<Sample>()
  for requests in traffic {
    while buffers.size > requests and buffers.pop() is some(buffer) { heap.free(buffer) }
    while buffers.size < requests {
      buffer = heap.allocate_zeroed(pages_per_request)
      heap.edit_part(buffer, 0, 5).copy_from("hello")
      buffers.push(buffer)
    }

    var page_faults = 0
    for _ in 0..ticks_per_second { page_faults += heap.tick(1s / ticks_per_second).page_faults }

    stats = heap.stats()
    live_bytes = stats.live_pages * heap.page_size()
    samples.push(Sample { live_bytes, resident_bytes: stats.resident_bytes, page_faults })
  }

  samples
}

fn column(number: Int, width: Size) -> Text { "{number}".pad_start(width) }

fn main() {
  Console.print("second  faults  MiB  # live, + dirty")
  for second, sample in serve(10s) {
    live = sample.live_bytes / mebibyte
    resident = sample.resident_bytes / mebibyte
    bar = "#".repeat(live / 2) + "+".repeat((resident - live) / 2)
    Console.print("{column(second, 6)}{column(sample.page_faults, 8)}{column(resident, 5)}  {bar}")
  }

  Console.print("\ndecay time  faults  MiB at the end")
  for decay_time in [0s, 10s, 1h] {
    samples = serve(decay_time)
    faults = samples.sum(sample => sample.page_faults)
    resident = samples[samples.size - 1].resident_bytes / mebibyte
    Console.print("{"{decay_time}".pad_start(10)}{column(faults, 8)}{column(resident, 16)}")
  }
}
