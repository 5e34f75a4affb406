// The surge trial: how much of a sudden surge reaches the log.
//
// Two wells run in the same swell at high water, and only one meets the surge, so the difference
// between their logs is the surge alone. A calm sea would flatter the inlet, since swell chokes it.
import ./gauge { Gauge }
import ./logger { Logger, Reading }
import ./site { Site }

// Returns the values that the logger could record, one for each sample that could open a window.
// Its samples could fall at any time too, so there's a list for each second between two of them.
fn possible_values(take gauge: Gauge, logger: Logger, sample_count: Int) -> List<List<Reading>> {
  phases = logger.sample_every_s.to_int(:up)
  tick_seconds = logger.sample_time(0, 1) / F64(phases)
  var samples = List.filled(phases, List<Reading>())
  for tick in 0..sample_count * phases {
    samples[tick % phases].push(gauge.sample(F64(tick) * tick_seconds))
  }

  samples.map(run => logger.sliding_averages(run))
}

// Returns the highest rise, in micrometres, in a log that keeps one value in each `stride`.
fn highest_rise(plain: [Reading], surged: [Reading], first: Int, stride: Int) -> Int {
  var highest = 0
  for at in first..plain.size by stride {
    (:valid(low), :valid(high)) = (plain[at], surged[at]) else continue
    highest = max(highest, high - low)
  }

  highest
}

// Returns the percentage of the surge's height that the log shows, rounded down. A surge doesn't
// wait for the logger, so this is for the worst moment in the logger's interval that it could come.
pub fn percent_shown(site: Site, opening_mm: F64) -> Int {
  logger = site.logger
  from = logger.sample_time(0, logger.samples_per_value) + 1.0
  until = from + F64(site.surge.duration_s)

  // The twins are settled once, before they part.
  var gauge = Gauge(site, opening_mm, :held_high)
  _ = gauge.sample(0.0)
  var twin = gauge
  twin.set_pulse(gauge.Pulse { from, until, height_m: site.surge.metres() })

  // After the surge the well only falls, so one more interval and window cover every log's peak.
  // If the values until then are invalid, a later one doesn't make up for them.
  stride = logger.samples_per_interval()
  last = (until / logger.sample_time(0, 1)).ceil().to_int() else panic("a surge's times are finite")
  plain = possible_values(gauge, logger, last + stride + logger.samples_per_value)
  surged = possible_values(twin, logger, last + stride + logger.samples_per_value)

  var rises = List<Int>()
  for phase in 0..plain.size {
    for first in 0..stride {
      rises.push(highest_rise(plain[phase], surged[phase], first, stride))
    }
  }

  100 * (rises.min() else panic("an interval has a sample")) / (site.surge.height_m.units * 1000)
}
