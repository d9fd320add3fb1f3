test "decay faults no more than keeping everything, and ends as small as returning at once" {
  (at_once, gradual, hoarding) = (serve(0s), serve(10s), serve(1h))
  expect gradual.sum(sample => sample.page_faults) == hoarding.sum(sample => sample.page_faults)
  expect gradual[5].page_faults == 0 and at_once[5].page_faults == (768 - 32) * pages_per_request
  expect gradual.last()?.resident_bytes == 2 * mebibyte
  expect at_once.last()?.resident_bytes == 2 * mebibyte
}
