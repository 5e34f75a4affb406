// The sites and setups that the tests share.
import random
import ./logger
import ./sea
import ./season { Season }
import ./site { Setup, Site }

const wharf_bytes: [u8] = embed "../examples/wharf.json"

pub fn wharf_text() -> Text { wharf_bytes.utf8_lossy() }

pub fn wharf() -> Site {
  site.parse(wharf_text()) catch e { panic("{e.message}") }
}

// Returns a site with this setup, and the wharf's inlets, rates of clogging and limits.
pub fn site_of(setup: Setup) -> Site {
  Setup { well, sea, logger, surge, trial_hours } = setup
  Site { ..wharf(), well, sea, logger, surge, trial_hours }
}

// The wharf with one 12-hour tide of 0.5 m, which is high at time 0, and no swell or current.
pub fn lagoon() -> Setup {
  tides: List<sea.Tide> = [sea.Tide { amplitude_m: 0.5, period_h: 12.0 }]
  Setup {
    ..wharf().in_own_swell(),
    sea: sea.Conditions { mean_depth_m: 3.0, tides },
    trial_hours: 13,
  }
}

pub fn with_inlet_at(take setup: Setup, height_m: F64) -> Setup {
  setup.well.inlet_height_m = height_m
  setup
}

pub fn with_swell(take setup: Setup, height_m: F64, period_s: F64) -> Setup {
  setup.sea.swell = [sea.Swell { height_m, period_s }]
  setup
}

// The wharf with its inlet at 1 m, and these swells, each as a height, a period and a phase.
pub fn wharf_in(swells: [(F64, F64, F64)]) -> Setup {
  var setup = with_inlet_at(wharf().in_own_swell(), 1.0)
  setup.sea.swell =
    swells.map(((height_m, period_s, phase_deg)) => sea.Swell { height_m, period_s, phase_deg })
  setup
}

// Gives the setup a surge of 0.3 m for three minutes, and a logger that averages every minute.
pub fn with_brief_surge(take setup: Setup) -> Setup {
  setup.logger = logger.Logger { sample_every_s: 1, samples_per_value: 60, log_every_s: 60 }
  setup.surge = site.Surge { height_m: 0.3, duration_s: 180 }
  setup
}

// Returns the lagoon in two or three swells, of which the last nearly keeps time with the others.
// It slips by a whole wave in anything from ten minutes to a year, so in the long run it has every
// phase. Each run of eight seeds has every kind of sea.
pub fn slipping_sea(seed: Size) -> Setup {
  // Each kind has the other periods, and the frequency that would keep time with them.
  kinds: List<(List<F64>, F64)> = [
    ([15.9], 1.0 / 15.9),
    ([15.9], 2.0 / 15.9),
    ([17.0], 3.0 / 17.0),
    ([15.1], 1.5 / 15.1),
    ([15.1], 1.25 / 15.1),
    ([15.3, 12.9], 1.0 / 15.3 + 1.0 / 12.9),
    ([16.1, 9.4], 1.0 / 9.4 - 1.0 / 16.1),
    ([13.4, 17.3], 2.0 / 13.4 - 1.0 / 17.3),
  ]

  (others, in_time) = kinds[seed % kinds.size]
  var rng = random.new(seed), setup = with_inlet_at(lagoon(), 1.0)
  slip_seconds = 600.0 * 50_000.0.pow(rng.float().powi(2))
  setup.sea.swell = (others + [1.0 / (in_time + 1.0 / slip_seconds)]).map(period_s => sea.Swell {
    height_m: 0.3 + 0.45 * rng.float(),
    period_s,
    phase_deg: 360.0 * rng.float(),
  })

  setup
}

// Returns the setup with its last swell at each of many phases, evenly spaced.
pub fn at_every_phase(setup: Setup) -> List<Setup> {
  List.filled_by(23, at => {
    var turned = copy setup
    turned.sea.swell[setup.sea.swell.size - 1].phase_deg = 360.0 * F64(at) / 23.0
    turned
  })
}

// Returns a season that's named after its start.
pub fn season_from(
  start: Str,
  clogging: Str = "cool season",
  swell: List<sea.Swell>? = none,
) -> Season {
  starts = season.Start.read(start) else panic("every year has that day")
  Season { name: start, starts, clogging, swell }
}

pub fn named_season(
  name: Str,
  start: Str,
  clogging: Str,
  swell: List<sea.Swell>? = none,
) -> Season {
  Season { ..season_from(start, clogging, swell), name }
}

pub fn metres_of(reading: logger.Reading) -> F64 {
  :valid(level) = reading else panic("the reading should be valid")
  logger.metres(level)
}
