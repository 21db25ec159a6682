test "a set of bands is the sum of its runs, and of its bands" (set: u64) {
  var left = set, found = List<Int>()
  while left != 0 {
    run = lowest_run(left)
    expect run == band_range(run.trailing_zeros(), run.bit_width() - 1)
    left ^= run
    expect left & (run <<% 1) == 0
    for band in bands_in(run) { found.push(band) }
  }

  expect found == List.filled_by(64, band => band).filter(band => (set >> band) & 1 == 1)
}
