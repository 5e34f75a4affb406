// The surge trial: how much of a sudden surge reaches the log.
//
// Two wells run in the same swell at high water, and only one meets the surge, so the difference
// between their logs is the surge alone. A calm sea would flatter the inlet, since swell chokes it.
//
// It chokes the inlet more at some moments than at others, so `starts` looks for the worst in two
// steps, a coarse one and then a fine one:
// 1. `worst_swell_time` searches the patterns that several swells make, over minutes or years, and
//    the swell is moved on to the worst time that it finds. With no patterns, that's time 0.
// 2. `times_in_wave` spreads the starts over one wave from there.
// The search only chooses where to look. The figure comes from the starts alone.
import ./gauge { Gauge }
import ./logger { Logger, Reading }
import ./site { Setup }
import ./timing { Patterns }

// There's no search if the patterns are weaker than this, as they change the surge by a point at
// most.
const least_searched_strength = 0.01

// The search's tries add up to this much simulated time if the patterns have full strength, and to
// less if they're weaker, within these limits on their number.
const search_seconds = 4.0 * 86_400.0
const fewest_tries = 32
const most_tries = 1024

// A shift of under a sixteenth of the surge's duration leaves it in nearly the same waves.
const starts_per_duration = 16.0

// The starts in one wave add up to about this much simulated time at most, besides the search's.
const most_seconds_of_starts = 86_400.0

// Each start is put off by a multiple of this share of the gap between two, so that they can't keep
// time with a quicker wave.
const golden_fraction = 0.618_033_988_7

// Returns about how long the wells run from one start.
fn run_seconds(setup: Setup) -> F64 {
  F64(setup.surge.duration_s) + setup.logger.sample_time(1, 2 * setup.logger.samples_per_value)
}

// A settled gauge, and the time that it has reached.
type Start { gauge: Gauge, time: F64 }

// Returns how many seconds on the swell hides the most of the surge, as far as a search can tell.
fn worst_swell_time(setup: Setup, opening_mm: F64) -> F64 {
  duration = F64(setup.surge.duration_s)
  patterns = Patterns(setup.sea.swell, duration)
  if patterns.strength() < least_searched_strength { return 0.0 }
  wanted = patterns.strength() * search_seconds / run_seconds(setup)

  // A well that shows most of a surge settles again within a few of its durations. A slower one may
  // lead the search a little astray, but its figure is a real one, since the trial starts afresh.
  var settled = Gauge(setup, opening_mm, :held_high)
  _ = settled.sample(0.0)
  lead = min(4.0 * duration, gauge.settling_seconds)
  patterns.worst_time(wanted.to_int_clamped(fewest_tries, most_tries), later => {
    var gauge = copy settled
    gauge.set_sea(setup.with_swell_later(later - lead), :held_high)
    _ = gauge.sample(lead)
    run_twins(setup, Start { gauge, time: lead }).least_rise(setup)
  })
}

// Returns times that are spread over the swell's longest wave, in order.
fn times_in_wave(setup: Setup) -> List<F64> {
  claim not result.is_empty()

  var span = 0.0
  for swell in setup.sea.swell { span = max(span, swell.period_s) }
  duration = F64(setup.surge.duration_s)
  wanted = min(starts_per_duration * span / duration, most_seconds_of_starts / run_seconds(setup))
  count = max(wanted.ceil().to_int() else panic("a surge has a duration"), 1)
  List.filled_by(count, at => span * (F64(at) + F64(at) * golden_fraction % 1.0) / F64(count))
}

// One gauge runs through all the starts, so that it only has to settle once.
fn starts(setup: Setup, opening_mm: F64) -> List<Start> {
  claim result.size == times_in_wave(setup).size

  at_worst = setup.with_swell_later(worst_swell_time(setup, opening_mm))
  var gauge = Gauge(at_worst, opening_mm, :held_high), found = List<Start>()
  for time in times_in_wave(setup) {
    _ = gauge.sample(time)
    found.push(Start { gauge, time })
  }

  found
}

// Whether this many phases cut the time between two samples into parts of a second or just under.
spec fn is_phase_count(logger: Logger, phases: Int) -> Bool {
  100 * (phases - 1) < logger.sample_every_s.units <= 100 * phases
}

// Returns the values that the logger could record, one for each sample that could open a window.
// Its samples could fall at any time too, so there's a list for each second between two of them.
fn possible_values(take start: Start, logger: Logger, sample_count: Int) -> List<List<Reading>> {
  claim is_phase_count(logger, result.size)

  phases = logger.sample_every_s.to_int(:up)
  tick_seconds = logger.sample_time(0, 1) / F64(phases)
  var samples = List.filled(phases, List<Reading>())
  for tick in 0..sample_count * phases {
    samples[tick % phases].push(start.gauge.sample(start.time + F64(tick) * tick_seconds))
  }

  samples.map(run => logger.sliding_averages(run))
}

// The possible values of the well without the surge and of the one with it, for each phase.
type Twins { plain: List<List<Reading>>, surged: List<List<Reading>> }

fn run_twins(setup: Setup, start: Start) -> Twins {
  claim is_phase_count(setup.logger, result.plain.size) and result.surged.size == result.plain.size

  logger = setup.logger
  from = logger.sample_time(0, logger.samples_per_value) + 1.0
  until = from + F64(setup.surge.duration_s)

  var twin = start
  twin.gauge.set_pulse(gauge.Pulse {
    from: start.time + from,
    until: start.time + until,
    height_m: setup.surge.metres(),
  })

  // After the surge the well only falls, so one more interval and window cover every log's peak.
  // If the values until then are invalid, a later one doesn't make up for them.
  last = (until / logger.sample_time(0, 1)).ceil().to_int() else panic("a surge's times are finite")
  sample_count = last + logger.samples_per_interval() + logger.samples_per_value
  Twins {
    plain: possible_values(start, logger, sample_count),
    surged: possible_values(twin, logger, sample_count),
  }
}

// How many micrometres the surge adds to a value. It's 0 unless the value is valid in both wells.
spec fn rise_at(plain: [Reading], surged: [Reading], at: Int) -> Int {
  if plain.get(at) is some(:valid(low)) and surged.get(at) is some(:valid(high)) {
    high - low
  } else {
    0
  }
}

// Returns the highest rise, in micrometres, in a log that keeps one value in each `stride`.
fn highest_rise(plain: [Reading], surged: [Reading], first: Int, stride: Int) -> Int {
  require first >= 0, stride > 0
  claim result >= 0
  claim every index: Size { rise_at(plain, surged, first + index * stride) <= result }
  claim result == 0 or any index: Size { rise_at(plain, surged, first + index * stride) == result }

  var highest = 0
  for index in 0..(plain.size - first).ceil_div(stride) {
    at = first + index * stride
    (:valid(low), :valid(high)) = (plain[at], surged[at]) else continue
    highest = max(highest, high - low)
  }

  highest
}

// Returns the rise in the log that shows the least, of those whose samples have one phase.
fn least_rise(plain: [Reading], surged: [Reading], stride: Int) -> Int {
  require stride > 0
  claim result >= 0
  claim every first in 0..stride { result <= highest_rise(plain, surged, first, stride) }
  claim any first in 0..stride { result == highest_rise(plain, surged, first, stride) }

  var least = highest_rise(plain, surged, 0, stride)
  for first in 1..stride {
    least = min(least, highest_rise(plain, surged, first, stride))
  }

  least
}

// Whether the log shows this percentage of the surge however the logger is timed: at whatever phase
// its samples fall, and whichever of them opens its first window.
spec fn every_log_shows(setup: Setup, twins: Twins, percent: Int) -> Bool {
  stride = setup.logger.samples_per_interval()
  height_micrometres = setup.surge.height_m.units * 1000
  twins.plain.size == twins.surged.size and every phase in 0..twins.plain.size {
    every first in 0..stride {
      100 * highest_rise(twins.plain[phase], twins.surged[phase], first, stride)
        >= percent * height_micrometres
    }
  }
}

// Returns the rise in the log that shows the least, at any phase.
fn Twins.least_rise(self, setup: Setup) -> Int {
  require @plain.size == @surged.size

  stride = setup.logger.samples_per_interval()
  rises = List.filled_by(@plain.size, phase => least_rise(@plain[phase], @surged[phase], stride))
  rises.min() else panic("a logger has a phase")
}

fn Twins.percent_shown(self, setup: Setup) -> Int {
  require @plain.size == @surged.size
  claim every_log_shows(setup, self, result)
  claim not every_log_shows(setup, self, result + 1)

  100 * @least_rise(setup) / (setup.surge.height_m.units * 1000)
}

// Returns the percentage of the surge's height that the log shows, rounded down. A surge waits for
// neither the swell nor the logger, so this is for the worst start and the logger's worst timing.
pub fn percent_shown(setup: Setup, opening_mm: F64) -> Int {
  spec tried = starts(setup, opening_mm)
  claim every start in tried { every_log_shows(setup, run_twins(setup, start), result) }
  claim any start in tried {
    not every_log_shows(setup, run_twins(setup, start), result + 1)
  }

  percents = starts(setup, opening_mm).map(start => run_twins(setup, start).percent_shown(setup))
  percents.min() else panic("a trial has a start")
}
