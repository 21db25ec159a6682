// A slow model of what a match is, which looks at a whole night's loud cells at once.

import ./matches { Match }
import ./targets { Pattern }

// Returns the matches by target, and then in the order that they start.
pub fn matches_in(loud: [u64], patterns: [Pattern]) -> List<Match> {
  var found = List<Match>()
  for target, pattern in patterns {
    for (first, end) in stretches_in(loud, pattern) {
      narrow = loud[first..end].count(row => is_narrow(row, pattern))
      if pattern.shortest <= end - first <= pattern.longest
          and 100 * narrow >= pattern.share * (end - first) {
        found.push(Match {
          target,
          bands: pattern.bands,
          first_frame: u32(first),
          end_frame: u32(end),
        })
      }
    }
  }

  found
}

fn stretches_in(loud: [u64], pattern: Pattern) -> List<(Int, Int)> {
  heard = all_below(loud.size).filter(frame => loud[frame] & pattern.bands != 0)
  reach = pattern.longest_pause + 1
  firsts = heard.filter(frame => not heard.any(other => frame - reach <= other < frame))
  lasts = heard.filter(frame => not heard.any(other => frame < other <= frame + reach))
  List.filled_by(firsts.size, i => (firsts[i], lasts[i] + 1))
}

pub fn is_narrow(loud: u64, pattern: Pattern) -> Bool {
  own = all_below(64).filter(band => has(loud & pattern.bands, band))
  not own.is_empty() and own.all(band => width_around(band, loud) <= pattern.widest)
}

fn width_around(band: Int, loud: u64) -> Int {
  var low = band, high = band
  while has(loud, low - 1) { low -= 1 }
  while has(loud, high + 1) { high += 1 }
  high - low + 1
}

pub fn has(set: u64, band: Int) -> Bool { 0 <= band < 64 and (set >> band) & 1 == 1 }

fn all_below(end: Size) -> List<Int> { List.filled_by(end, i => Int(i)) }
