// Cuts patches out of batches of sound. It reads each frame against the background, finds the
// matches, joins the loud cells into shapes, and packs each shape once it's complete.

import ./background { Background }
import ./grid { bands, batch_samples, cell_size, hop, lanes }
import ./history { History }
import ./levels { Meter }
import ./likeness { are_all_matches, are_matches_by }
import ./matches { Match, Matcher, all_start_before }
import ./mdct
import ./patch { Patch }
import ./score { Scoring }
import ./settings { Plan }
import ./shapes { Joiner, Place, Shape, has_cell }
import ./targets { Pattern }

pub type Cutter {
  history: History,
  background: Background,
  pub readonly matcher: Matcher,
  waiting: Deque<u64>,  // The loud bands of the latest frames, which the joiner hasn't had yet.
  lag: Size,            // How many frames it can take to learn that a cell is a match's.
  joiner: Joiner,
  scoring: Scoring,
  pub readonly patterns: List<Pattern>,
  pub readonly cut: ProofOnly<List<Patch>> = proof_only([]),
}
  // Each shape has become one patch.
  claim are_cut_from(@cut, @joiner.completed)
  claim patch.list_only(@cut, @patterns.size)
  claim all_start_before(@joiner.stencil.added, @matcher.frames)
  claim @matcher.patterns() == @patterns

spec fn are_cut_from(patches: [Patch], complete: [Shape]) -> Bool {
  patches.size == complete.size and every i, shape in complete { patches[i].is_cut_from(shape) }
}

// The bands of each frame that were found to rise above their background.
pub spec fn Cutter.loud(self) -> [u64] { @joiner.loud + @waiting.items() }

// The matches that have been found so far.
pub spec fn Cutter.matches(self) -> [Match] { @joiner.stencil.added }

pub spec fn Cutter.is_loud(self, cell: Place) -> Bool { has_cell(@loud(), 0, cell) }

// Whether it has found just the matches that have ended, however the night goes on.
pub spec fn Cutter.is_listening(self) -> Bool { @has_found(@matches()) }

spec fn Cutter.has_found(self, ended: [Match]) -> Bool {
  @matcher.frames == @loud().size and every night: List<u64> {
    if @loud().is_prefix_of(night) {
      @matcher.has_heard(night) and are_matches_by(@matcher.frames, ended, night, @patterns)
    }
  }
}

// Whether it has found just the matches of a night of this many frames, each once.
pub spec fn Cutter.has_all_matches(self, frames: Size) -> Bool {
  frames <= @loud().size and are_all_matches(@matches(), @loud()[..frames], @patterns)
}

pub spec fn Cutter.is_matched(self, cell: Place) -> Bool { @joiner.stencil.has(cell) }

// Whether each patch was cut from a shape that has only matches' cells, or none of them.
pub spec fn Cutter.keeps_matches_apart(self) -> Bool {
  are_cut_from(@cut, @joiner.completed)
    and every shape in @joiner.completed { shape.is_on_one_side_of(@joiner.stencil) }
}

// Whether the patches have every loud cell and every match's, and are all inside a night of this
// many frames.
pub spec fn Cutter.is_done(self, frames: Int) -> Bool {
  patch.are_valid(@cut, frames) and every cell: Place {
    if @is_loud(cell) or (@is_matched(cell) and cell.frame < frames) {
      any each in @cut { each.spans(cell) }
    }
  }
}

pub fn Cutter.new(plan: Plan) -> Cutter {
  claim result.frames() == 0 and result.cut.is_empty() and result.patterns == plan.patterns
  claim result.matches().is_empty() and result.matcher.frames == 0 and result.is_listening()

  sizes = plan.sizes

  // A match is found at most a call and a pause after its first frame, and its padding is earlier.
  lag = plan.patterns.map(each => sizes.pad_frames + each.longest + each.longest_pause).max() else 0

  // A shape is complete at most this many frames after its first.
  reach = min(sizes.max_frames + sizes.pad_frames + lag, plan.timeline.frames())
  Cutter {
    history: History.new(reach),
    background: Background.new(plan.tuning),
    matcher: Matcher.new(plan.patterns),
    waiting: Deque(),
    lag,
    joiner: Joiner.new(sizes),
    scoring: plan.scoring,
    patterns: plan.patterns,
  }
}

// Returns how many frames have been heard.
pub fn Cutter.frames(self) -> Size { @joiner.frames + @waiting.size }

// Hears a batch's first `frames` frames, and returns the patches that they complete. It adds the
// matches that they end to `found`. Only a night's last batch may be short.
pub fn Cutter.hear(
  edit self,
  samples: [i16; batch_samples + hop],
  frames: Size,
  edit meter: Meter,
  edit found: List<Match>,
) -> List<Patch> {
  require 1 <= frames <= lanes, @frames() % lanes == 0
  claim @frames() == (old self).frames() + frames and @cut == old @cut + result
  claim (old self).loud().is_prefix_of(@loud()) and @patterns == old @patterns
  claim (old found).is_prefix_of(found)
    and @matches() == (old self).matches() + found[old found.size..]
  claim @matcher.frames == old @matcher.frames + frames
  claim if (old self).is_listening() { @is_listening() }
  claim meter.levels.codes.size == (old meter).levels.codes.size
  claim meter.frames == old meter.frames + frames and meter.levels.period == old meter.levels.period

  loud = @read_batch(samples, frames, edit meter)
  ended = @find_matches(loud[..frames])
  @cut_patches(ended, edit found, is_night_over: false)
}

// Returns the patches that were still growing when the night ended, and adds the last matches to
// `found`.
pub fn Cutter.finish(edit self, edit found: List<Match>) -> List<Patch> {
  claim @cut == old @cut + result and @is_done((old self).frames()) and @patterns == old @patterns
  claim (old found).is_prefix_of(found)
    and @matches() == (old self).matches() + found[old found.size..]
  claim @matcher.frames == old @matcher.frames
  claim (old self).loud().is_prefix_of(@loud())

  // No night has as many frames as this.
  claim if (old self).is_listening() and (old self).frames() <= 1 << 32 {
    @has_all_matches((old self).frames())
  }

  claim every cell: Place { @is_loud(cell) == (old self).is_loud(cell) }

  ended = @matcher.finish()
  spec night = @loud()
  spec all = @matches() + ended
  prove if @is_listening() and night.size <= 1 << 32 { are_all_matches(all, night, @patterns) }

  @cut_patches(ended, edit found, is_night_over: true)
}

// Reads a batch's frames against the background, and returns the loud bands of each. The history
// and the meter get the rest.
fn Cutter.read_batch(
  edit self,
  samples: [i16; batch_samples + hop],
  frames: Size,
  edit meter: Meter,
) -> [u64; lanes] {
  claim identical(self, Cutter { ..old self, history: @history, background: @background })
  claim meter.levels.codes.size == (old meter).levels.codes.size
  claim meter.frames == old meter.frames + frames and meter.levels.period == old meter.levels.period

  first_frame = @frames()
  var spectra = [[[F32(0); bands]; cell_size]; lanes]
  mdct.forward(samples, edit @history.batch_of(first_frame), edit spectra)
  gaps = background.gaps_in(samples)
  @background.start_from(spectra[..frames], gaps[..frames], is_first_batch: first_frame == 0)

  var loud = [u64(0); lanes]
  for lane in 0..frames {
    usual = @background.powers()
    reading = @background.hear(spectra[lane], gaps[lane])
    meter.add(grid.band_powers(spectra[lane]), reading.ebbed(usual), reading.loud)
    @history.remember(first_frame + lane, reading)
    loud[lane] = reading.loud
  }

  loud
}

// Returns the matches that some frames end, and leaves those frames waiting for the joiner.
fn Cutter.find_matches(edit self, loud: [u64]) -> List<Match> {
  claim identical(self, Cutter { ..old self, matcher: @matcher, waiting: @waiting })
  claim @waiting.items() == (old @waiting).items() + loud
  claim @matcher.frames == old @matcher.frames + loud.size
  claim all_start_before(result, @matcher.frames)
  claim if (old self).is_listening() { @has_found(@matches() + result) }

  var ended = List<Match>()
  for at, row in loud {
    invariant every night: List<u64> {
      if (old self).is_listening() and (@joiner.loud + @waiting.items()).is_prefix_of(night) {
        @matcher.has_heard(night)
          and are_matches_by(@matcher.frames, (old self).matches() + ended, night, @patterns)
      }
    }

    invariant @matcher.frames == old @matcher.frames + at
      and all_start_before(ended, @matcher.frames)

    @matcher.hear(row, edit ended)
    @waiting.push_back(row)
  }

  ended
}

// Cuts out the matches that have ended, and returns the patches that are then complete.
fn Cutter.cut_patches(
  edit self,
  ended: [Match],
  edit found: List<Match>,
  is_night_over: Bool,
) -> List<Patch> {
  proved require all_start_before(ended, @matcher.frames)
  claim @cut == old @cut + result and @patterns == old @patterns and @matcher == old @matcher
  claim @matches() == (old self).matches() + ended and found == old found + ended
  claim (old self).loud().is_prefix_of(@loud())
  claim every cell: Place { @is_loud(cell) == (old self).is_loud(cell) }
  claim if is_night_over { @is_done((old self).frames()) } else { @loud() == (old self).loud() }

  @cut_out(ended, edit found)
  var complete = join_waiting(edit @joiner, edit @waiting, if is_night_over { 0 } else { @lag })
  if is_night_over {
    prove @joiner.frames == (old self).frames()
    @joiner.finish(edit complete)
  }

  patches = complete.map(shape => patch_of(shape, @history, @scoring, @patterns))
  @cut = proof_only(@cut + patches)
  prove are_cut_from(@cut, @joiner.completed)
  prove if is_night_over { patch.are_valid(@cut, (old self).frames()) }
  patches
}

fn Cutter.cut_out(edit self, ended: [Match], edit found: List<Match>) {
  proved require all_start_before(ended, @matcher.frames)
  claim @joiner.loud == old @joiner.loud and @waiting == old @waiting
  claim @cut == old @cut and @patterns == old @patterns and @matcher == old @matcher
  claim @matches() == (old self).matches() + ended and found == old found + ended

  for each in ended {
    @joiner.cut_out(each)
    @history.mark(each)
  }

  found.extend(ended)
}

// Gives the joiner all but the last `lag` of the waiting frames, and returns the shapes that they
// complete.
fn join_waiting(edit joiner: Joiner, edit waiting: Deque<u64>, lag: Size) -> List<Shape> {
  claim joiner.loud + waiting.items() == old joiner.loud + (old waiting).items()
    and waiting.size <= lag
  claim joiner.completed == old joiner.completed + result
    and joiner.stencil.added == old joiner.stencil.added

  var complete = List<Shape>()
  while waiting.size > lag and waiting.pop_front() is some(loud) {
    decreases waiting.size

    joiner.push(loud, edit complete)
  }

  complete
}

fn patch_of(shape: Shape, heard: History, scoring: Scoring, patterns: [Pattern]) -> Patch {
  claim result.is_cut_from(shape) and result.targets.bit_width() <= patterns.size

  worth = score.of_patch(
    shape,
    scoring,
    patterns,
    frame => heard.matching_at(frame),
    frame => heard.reading_at(frame),
  )

  // A band has one step for its whole patch, so that has to suit the patch's quietest moment.
  noise = heard.least_noise(shape)
  patch.encode(
    shape,
    worth.score,
    (frame, band) => heard.cell_at(frame, band),
    noise,
    worth.targets,
  )
}
