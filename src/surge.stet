// The surge trial: how much of a sudden surge reaches the log.
//
// Two wells run in the same swell at high water, and only one meets the surge, so the difference
// between their logs is the surge alone. A calm sea would flatter the inlet, since swell chokes it.
import ./gauge { Gauge }
import ./logger { Logger, Reading }
import ./site { Site }

// The wells are read at ticks of at most a second, and the logger's samples fall on some of them.
type Ticks { seconds: F64, per_sample: Int, per_window: Int, per_interval: Int }

fn Ticks.new(logger: Logger) -> Ticks {
  per_sample = logger.sample_every_s.to_int(:up)
  Ticks {
    seconds: logger.sample_time(0, 1) / F64(per_sample),
    per_sample,
    per_window: per_sample * logger.samples_per_value,
    per_interval: per_sample * (logger.log_every_s.units / logger.sample_every_s.units),
  }
}

// Returns the value that the logger would record if its window opened at each of the first `count`
// ticks.
fn values(take gauge: Gauge, logger: Logger, ticks: Ticks, count: Int) -> List<Reading> {
  var readings = List<Reading>()
  for tick in 0..count + ticks.per_window { readings.push(gauge.sample(F64(tick) * ticks.seconds)) }

  List.filled_by(count, first => {
    window = List.filled_by(logger.samples_per_value, at => readings[first + at * ticks.per_sample])
    logger.average(window)
  })
}

// Returns the highest rise, in micrometres, in a log that keeps one value in each `stride`.
fn highest_rise(plain: [Reading], surged: [Reading], first: Int, stride: Int) -> Int {
  var highest = 0
  for at in first..plain.size by stride {
    (:valid(low), :valid(high)) = (plain[at], surged[at]) else continue
    highest = max(highest, high - low)
  }

  highest
}

// Returns the percentage of the surge's height that the log shows, rounded down. A surge doesn't
// wait for the logger, so this is for the worst moment in the logger's interval that it could come.
pub fn percent_shown(site: Site, opening_mm: F64) -> Int {
  ticks = Ticks(site.logger)
  from = F64(ticks.per_window) * ticks.seconds + 1.0
  until = from + F64(site.surge.duration_s)

  // The twins are settled once, before they part.
  var gauge = Gauge(site, opening_mm, :held_high)
  _ = gauge.sample(0.0)
  var twin = gauge
  twin.set_pulse(gauge.Pulse { from, until, height_m: site.surge.metres() })

  // After the surge the well only falls, so one more interval covers every log's peak.
  last_tick = (until / ticks.seconds).ceil().to_int() else panic("a surge's times are finite")
  count = last_tick + ticks.per_interval
  plain = values(gauge, site.logger, ticks, count)
  surged = values(twin, site.logger, ticks, count)

  rises = List.filled_by(
    ticks.per_interval,
    first => highest_rise(plain, surged, first, ticks.per_interval),
  )
  worst = rises.min() else panic("an interval has a tick")
  100 * worst / (site.surge.height_m.units * 1000)
}
