// The times at which a trial meets the swell.
//
// Swells drift in and out of step, and the well feels more than their beats. The square root in its
// flow mixes them, so it has a pattern at every sum of whole multiples of their frequencies. When
// one period is about twice another, say, or one frequency is about the sum of two others, that
// pattern is slow, and a single trial sees only a part of it.
//
// Only the time is ever moved, and never one swell's phase by itself. So periods in an exact ratio
// stay in step just as they're given.
import math { pi, tau }
import random
import ./sea { Swell }

// Times are drawn from this span. A pattern that's slower still is taken to stand still.
const century_seconds = 100.0 * 365.0 * 86_400.0

// Patterns that are weaker than this are left out, and so are all but this many of the strongest.
const least_strength = 0.001
const most_patterns = 128

// This much of the patterns, left uncancelled, puts a lag out by a few seconds at most.
const most_uncancelled_strength = 0.003

// This many gaps between runs are drawn, and the best is kept.
const gaps_drawn = 512

// A search draws this many jumps in time for each that it makes.
const drawn_per_jump = 32

// The strength is a rough share of the whole swell's effect. It only guides the choice of times.
type Pattern { hertz: F64, strength: F64 }

// Returns the multiples of a swell's frequency, strongest first, given its share of the height.
fn harmonics(period_s: F64, share: F64) -> List<Pattern> {
  var found = List<Pattern>(), times = 1.0
  while share / times >= least_strength {
    found.push(Pattern { hertz: times / period_s, strength: share / times })
    times += 1.0
  }

  found
}

// Returns the sum and the difference of each pattern and each harmonic.
fn mix(patterns: [Pattern], strongest_first: [Pattern]) -> List<Pattern> {
  var found = List<Pattern>()
  for pattern in patterns {
    for harmonic in strongest_first {
      strength = pattern.strength * harmonic.strength
      if strength < least_strength { break }
      found.push(Pattern { hertz: pattern.hertz + harmonic.hertz, strength })
      found.push(Pattern { hertz: pattern.hertz - harmonic.hertz, strength })
    }
  }

  found
}

// Returns the patterns that take two swells or more.
fn mixtures(swell: [Swell]) -> List<Pattern> {
  whole_m = swell.sum(part => part.height_m.powi(2)).sqrt()
  var pure = List<Pattern>(), mixed = List<Pattern>()
  for part in swell {
    added = harmonics(part.period_s, part.height_m / whole_m)
    mixed.append(mix(pure, added) + mix(mixed, added))
    pure.append(added)
  }

  mixed
}

// The patterns that a trial doesn't even out by itself, strongest first.
pub type Patterns {
  list: List<Pattern>,
  has_several_swells: Bool,  // even if they make no pattern that's in the list
}

// A trial that averages over this many seconds keeps less of a pattern the more often it repeats.
pub fn Patterns.new(swell: [Swell], seconds: F64) -> Patterns {
  var list = List<Pattern>()
  for pattern in mixtures(swell) {
    hertz = pattern.hertz.abs()
    strength = pattern.strength / max(pi * hertz * seconds, 1.0)
    if hertz * century_seconds >= 1.0 and strength >= least_strength {
      list.push(Pattern { hertz, strength })
    }
  }

  list.sort_by(pattern => -pattern.strength)
  list.truncate(most_patterns)
  Patterns { list, has_several_swells: swell.size > 1 }
}

pub fn Patterns.strength(self) -> F64 { @list.sum(pattern => pattern.strength.powi(2)).sqrt() }

// Returns the strength that's left in the mean of this many runs, each a gap later than the last.
fn Pattern.left_by(self, runs: Int, gap_seconds: F64) -> F64 {
  half_turn = pi * (@hertz * gap_seconds % 1.0)
  if half_turn == 0.0 { return @strength }
  @strength * (F64(runs) * half_turn).sin() / (F64(runs) * half_turn.sin())
}

fn Patterns.left_by(self, runs: Int, gap_seconds: F64) -> F64 {
  @list.sum(pattern => pattern.left_by(runs, gap_seconds).powi(2)).sqrt()
}

// The seed is fixed, so that a site always gets the same answers.
fn drawn_times(count: Size) -> List<F64> {
  var rng = random.new(0)
  List.filled_by(count, _ => century_seconds * rng.float())
}

fn Patterns.best_gap(self, runs: Int) -> F64 {
  drawn_times(gaps_drawn).min_by(gap => @left_by(runs, gap)) else panic("some gaps are drawn")
}

// Returns this many times, from time 0, at which the patterns cancel out best.
fn Patterns.even_times(self, runs: Size) -> List<F64> {
  gap = @best_gap(runs)
  List.filled_by(runs, run => F64(run) * gap)
}

// Returns this many such times, or just time 0 if every wave is like the last. Several swells get
// them all even if the list is empty, as their waves differ in ways that are too quick or too weak
// to be listed.
pub fn Patterns.long_run_times(self, runs: Size) -> List<F64> {
  @even_times(if @has_several_swells { runs } else { 1 })
}

// Returns about as few such times as will cancel the patterns, or the most that are allowed.
pub fn Patterns.fewest_even_times(self, most: Size) -> List<F64> {
  var runs = 1
  while runs < most and @left_by(runs, @best_gap(runs)) > most_uncancelled_strength {
    runs += runs.ceil_div(4)
  }

  @even_times(min(runs, most))
}

// Returns how much the patterns change with a jump of this many seconds.
fn Patterns.change_by(self, seconds: F64) -> F64 {
  @list.sum(pattern => pattern.strength.powi(2) * (1.0 - (tau * pattern.hertz * seconds).cos()))
}

// Returns jumps in time that bring every pattern nearly back to where it was, each nearer than the
// last. A short jump wouldn't do, since it leaves the slowest patterns where they are.
fn Patterns.small_jumps(self, count: Size) -> List<F64> {
  drawn = drawn_times(count * drawn_per_jump).map(seconds => (@change_by(seconds), seconds))
  drawn.sorted_by(((change, _)) => change)[..count].reversed().map(((_, seconds)) => seconds)
}

// Looks for the time at which `measure` is least, in about this many tries. Half of them are spread
// over the patterns, and the rest close in from the best of those.
pub fn Patterns.worst_time(self, tries: Size, measure: fn(F64) -> Int) -> F64 {
  require tries >= 2

  var worst = 0.0, least = Int.max_value()
  for time in @even_times(tries / 2) {
    found = measure(time)
    if found < least { (worst, least) = (time, found) }
  }

  for jump in @small_jumps(tries / 4) {
    for time in [worst + jump, worst - jump] {
      found = measure(time)
      if found < least { (worst, least) = (time, found) }
    }
  }

  worst
}
