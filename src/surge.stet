// The surge trial: how much of a sudden surge reaches the log.
//
// Two wells run in the same swell at high water, and only one meets the surge, so the difference
// between their logs is the surge alone. A calm sea would flatter the inlet, since swell chokes it.
import ./gauge { Gauge }
import ./logger { Logger, Reading }
import ./site { Site }

// Whether this many phases cut the time between two samples into parts of a second or just under.
spec fn is_phase_count(logger: Logger, phases: Int) -> Bool {
  100 * (phases - 1) < logger.sample_every_s.units <= 100 * phases
}

// Returns the values that the logger could record, one for each sample that could open a window.
// Its samples could fall at any time too, so there's a list for each second between two of them.
fn possible_values(take gauge: Gauge, logger: Logger, sample_count: Int) -> List<List<Reading>> {
  claim is_phase_count(logger, result.size)

  phases = logger.sample_every_s.to_int(:up)
  tick_seconds = logger.sample_time(0, 1) / F64(phases)
  var samples = List.filled(phases, List<Reading>())
  for tick in 0..sample_count * phases {
    samples[tick % phases].push(gauge.sample(F64(tick) * tick_seconds))
  }

  samples.map(run => logger.sliding_averages(run))
}

// The possible values of the well without the surge and of the one with it, for each phase.
type Twins { plain: List<List<Reading>>, surged: List<List<Reading>> }

fn run_twins(site: Site, opening_mm: F64) -> Twins {
  claim is_phase_count(site.logger, result.plain.size) and result.surged.size == result.plain.size

  logger = site.logger
  from = logger.sample_time(0, logger.samples_per_value) + 1.0
  until = from + F64(site.surge.duration_s)

  // The twins are settled once, before they part.
  var gauge = Gauge(site, opening_mm, :held_high)
  _ = gauge.sample(0.0)
  var twin = gauge
  twin.set_pulse(gauge.Pulse { from, until, height_m: site.surge.metres() })

  // After the surge the well only falls, so one more interval and window cover every log's peak.
  // If the values until then are invalid, a later one doesn't make up for them.
  last = (until / logger.sample_time(0, 1)).ceil().to_int() else panic("a surge's times are finite")
  sample_count = last + logger.samples_per_interval() + logger.samples_per_value
  Twins {
    plain: possible_values(gauge, logger, sample_count),
    surged: possible_values(twin, logger, sample_count),
  }
}

// How many micrometres the surge adds to a value. It's 0 unless the value is valid in both wells.
spec fn rise_at(plain: [Reading], surged: [Reading], at: Int) -> Int {
  if plain.get(at) is some(:valid(low)) and surged.get(at) is some(:valid(high)) {
    high - low
  } else {
    0
  }
}

// Returns the highest rise, in micrometres, in a log that keeps one value in each `stride`.
fn highest_rise(plain: [Reading], surged: [Reading], first: Int, stride: Int) -> Int {
  require first >= 0, stride > 0
  claim result >= 0
  claim every index: Size { rise_at(plain, surged, first + index * stride) <= result }
  claim result == 0 or any index: Size { rise_at(plain, surged, first + index * stride) == result }

  var highest = 0
  for index in 0..(plain.size - first).ceil_div(stride) {
    at = first + index * stride
    (:valid(low), :valid(high)) = (plain[at], surged[at]) else continue
    highest = max(highest, high - low)
  }

  highest
}

// Returns the rise in the log that shows the least, of those whose samples have one phase.
fn least_rise(plain: [Reading], surged: [Reading], stride: Int) -> Int {
  require stride > 0
  claim result >= 0
  claim every first in 0..stride { result <= highest_rise(plain, surged, first, stride) }
  claim any first in 0..stride { result == highest_rise(plain, surged, first, stride) }

  var least = highest_rise(plain, surged, 0, stride)
  for first in 1..stride {
    least = min(least, highest_rise(plain, surged, first, stride))
  }

  least
}

// Whether the log shows this percentage of the surge however the logger is timed: at whatever phase
// its samples fall, and whichever of them opens its first window.
spec fn every_log_shows(site: Site, twins: Twins, percent: Int) -> Bool {
  stride = site.logger.samples_per_interval()
  height_micrometres = site.surge.height_m.units * 1000
  twins.plain.size == twins.surged.size and every phase in 0..twins.plain.size {
    every first in 0..stride {
      100 * highest_rise(twins.plain[phase], twins.surged[phase], first, stride)
        >= percent * height_micrometres
    }
  }
}

fn Twins.percent_shown(self, site: Site) -> Int {
  require @plain.size == @surged.size
  claim every_log_shows(site, self, result)
  claim not every_log_shows(site, self, result + 1)

  stride = site.logger.samples_per_interval()
  rises = List.filled_by(@plain.size, phase => least_rise(@plain[phase], @surged[phase], stride))
  100 * (rises.min() else panic("a logger has a phase")) / (site.surge.height_m.units * 1000)
}

// Returns the percentage of the surge's height that the log shows, rounded down. A surge doesn't
// wait for the logger, so this is for the worst moment in the logger's interval that it could come.
pub fn percent_shown(site: Site, opening_mm: F64) -> Int {
  claim every_log_shows(site, run_twins(site, opening_mm), result)
  claim not every_log_shows(site, run_twins(site, opening_mm), result + 1)

  run_twins(site, opening_mm).percent_shown(site)
}
