// The sites that the tests share.
import ./logger
import ./sea
import ./season { Season }
import ./site { Site }

const wharf_bytes: [u8] = embed "../examples/wharf.json"

pub fn wharf_text() -> Text { wharf_bytes.utf8_lossy() }

pub fn wharf() -> Site {
  site.parse(wharf_text()) catch e { panic("{e.message}") }
}

// The wharf with one 12-hour tide of 0.5 m, which is high at time 0, and no swell or current.
pub fn lagoon() -> Site {
  tides: List<sea.Tide> = [sea.Tide { amplitude_m: 0.5, period_h: 12.0 }]
  Site { ..wharf(), sea: sea.Conditions { mean_depth_m: 3.0, tides }, trial_hours: 13 }
}

pub fn with_inlet_at(take site: Site, height_m: F64) -> Site {
  site.well.inlet_height_m = height_m
  site
}

pub fn with_swell(take site: Site, height_m: F64, period_s: F64) -> Site {
  site.sea.swell = [sea.Swell { height_m, period_s }]
  site
}

// The wharf with its inlet at 1 m, and these swells, each as a height, a period and a phase.
pub fn wharf_in(swells: [(F64, F64, F64)]) -> Site {
  var site = with_inlet_at(wharf(), 1.0)
  site.sea.swell =
    swells.map(((height_m, period_s, phase_deg)) => sea.Swell { height_m, period_s, phase_deg })
  site
}

// Returns a season that's named after its start.
pub fn season_from(
  start: Str,
  clogging: Str = "cool season",
  swell: List<sea.Swell>? = none,
) -> Season {
  starts = season.Start.read(start) else panic("every year has that day")
  Season { name: start, starts, clogging, swell }
}

pub fn metres_of(reading: logger.Reading) -> F64 {
  :valid(level) = reading else panic("the reading should be valid")
  logger.metres(level)
}
