// The grid of time and pitch that the rest of the package works on.
//
// Time is cut into frames. Frame f covers the samples from (f - 1) * hop up to (f + 1) * hop, so
// each sample is in two frames. A frame has `hop` coefficients, from the lowest pitch up to half
// the sample rate, and those are grouped into bands. A cell is one band of one frame.

pub const hop = 512

// There are 64 so that a set of bands is one u64, whose lowest bit is the lowest band.
pub const bands = 64
pub const cell_size = hop / bands

// Frames are transformed in batches, with one frame in each lane of a vector.
pub const lanes = 16
pub const batch_samples = lanes * hop

pub type Band = Int where 0 <= it < bands
pub type Lane = Int where 0 <= it < lanes
pub type Lanes = [F32; lanes]
pub type Cell = [F32; cell_size]

// The coefficients of consecutive frames, indexed by pitch and then by frame.
pub type Batch = [Lanes; hop]

// The power of each band, for one coefficient. White noise has its samples' variance in each band.
pub type Powers = [F32; bands]

// Noise is never taken to be quieter than one step of a 16-bit sample.
pub const noise_floor: F32 = 1.0

// The power of each coefficient, indexed by its place in a cell and then by band.
pub type Spectrum = [Powers; cell_size]

pub inline fn band_powers(spectrum: Spectrum) -> Powers {
  var powers = [F32(0); bands]
  for row in spectrum {
    for band in 0..bands { powers[band] += row[band] / F32(cell_size) }
  }

  powers
}

pub const silent_spectrum: Spectrum = [[0.0; bands]; cell_size]
pub const silent_batch: Batch = [[0.0; lanes]; hop]

pub spec fn has_band(set: u64, band: Band) -> Bool { (set >> band) & 1 == 1 }

pub proof fn ends_bound_bands(part: u64, set: u64) {
  require part & set == part
  claim every band: Band {
    if has_band(part, band) { set.trailing_zeros() <= band < set.bit_width() }
  }
}

// Returns the set of the bands from `low` to `high`, including both.
pub fn band_range(low: Band, high: Band) -> u64 {
  (u64.max_value() <<% low) & (u64.max_value() >> (bands - 1 - high))
}

// Whether a set has a band that's at most `reach` from this one.
pub spec fn is_near(set: u64, band: Band, reach: Band) -> Bool {
  set & band_range(max(band - reach, 0), min(band + reach, 63)) != 0
}

// Returns a set with this many more bands on each side of each of its own.
pub fn widened(set: u64, more: Band) -> u64 {
  claim set & result == set
  claim every band: Band { has_band(result, band) == is_near(set, band, more) }

  var wider = set
  for done in 0..more {
    // Each pass reaches one band further.
    invariant every band: Band { has_band(wider, band) == is_near(set, band, done) }

    proof widens_by_one(set, wider, done)
    wider |= (wider <<% 1) | (wider >> 1)
  }

  wider
}

proof fn widens_by_one(set: u64, wider: u64, done: Band) {
  require done < 63, every band: Band { has_band(wider, band) == is_near(set, band, done) }
  claim every band: Band {
    has_band(wider | (wider <<% 1) | (wider >> 1), band) == is_near(set, band, done + 1)
  } by {
    band_widens(set, wider, done, band, max(band - 1, 0), min(band + 1, 63))
  }
}

proof fn band_widens(set: u64, wider: u64, done: Band, band: Band, below: Band, above: Band) {
  require done < 63, below == max(band - 1, 0), above == min(band + 1, 63)
  claim has_band(wider | (wider <<% 1) | (wider >> 1), band)
    == (has_band(wider, below) or has_band(wider, band) or has_band(wider, above)) by bits
  claim is_near(set, band, done + 1)
    == (is_near(set, below, done) or is_near(set, band, done) or is_near(set, above, done)) by bits
}

// Returns a set's lowest run of neighboring bands.
pub fn lowest_run(set: u64) -> u64 {
  // Adding the lowest bit carries through the run, and clears it.
  set & ~(set +% (set & (0 -% set)))
}

// Whether a set is one run of neighboring bands.
pub spec fn is_run(set: u64) -> Bool { set != 0 and lowest_run(set) == set }

pub proof fn lowest_run_comes_off(left: u64, whole: u64) {
  spec run = lowest_run(left)
  spec rest = left ^ run

  require left != 0, left & whole == left

  claim run != 0 and run == band_range(run.trailing_zeros(), run.bit_width() - 1) by bits
  claim rest & whole == rest and whole ^ rest == (whole ^ left) | run by bits
  claim rest == 0 or rest.trailing_zeros() >= left.trailing_zeros() + 2 by bits
}

// Whether a call is a run of loud bands, and those on each side of it aren't loud.
pub spec fn stands_apart(call: u64, loud: u64) -> Bool {
  is_run(call) and loud & (call | (call <<% 1) | (call >> 1)) == call
}

pub proof fn lowest_run_or_rest(loud: u64) {
  spec run = lowest_run(loud)
  claim every call: u64 {
    if stands_apart(call, loud) { call == run or stands_apart(call, loud ^ run) }
  }
}

pub proof fn runs_join(a: u64, b: u64, run: u64) {
  require is_run(a | run), is_run(b), b & run != 0
  claim is_run(a | b | run) by bits
}

// The bands in a set, from the lowest up.
pub type Bands { pub readonly left: u64 }

pub fn bands_in(set: u64) -> Bands { Bands { left: set } }

pub Bands is Iterator {
  fn next(edit self) -> Band? {
    if @left == 0 { return none }
    band = @left.trailing_zeros()
    @left &= @left - 1
    band
  }
}
