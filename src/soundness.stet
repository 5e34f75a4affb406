// Whether an opening is sound: whether it shows the surge and keeps up with the tide.
import ./season { Season }
import ./site { Limits, Setup, Site }
import ./surge
import ./trials
import ./worst

pub type Fault = hides_surge | lags

pub spec fn shows_surge(setup: Setup, limits: Limits, opening: F64) -> Bool {
  surge.percent_shown(setup, opening) >= limits.min_surge_percent
}

pub spec fn keeps_up(setup: Setup, limits: Limits, opening: F64) -> Bool {
  trials.lag_seconds(setup, opening) is some(lag) and lag.abs() <= limits.max_lag_s
}

// These two are about the site's own swell and every season's.
pub spec fn always_shows_surge(site: Site, opening: F64) -> Bool {
  opaque
  shows_surge(site.in_own_swell(), site.limits, opening) and every season in site.listed_seasons() {
    shows_surge(site.in_season(season), site.limits, opening)
  }
}

pub spec fn always_keeps_up(site: Site, opening: F64) -> Bool {
  opaque
  keeps_up(site.in_own_swell(), site.limits, opening) and every season in site.listed_seasons() {
    keeps_up(site.in_season(season), site.limits, opening)
  }
}

// Judges an opening by its figures. The lag is only measured if it's needed, and one that can't be
// measured counts as too long.
fn judge(limits: Limits, percent_shown: Int, measure_lag: fn() -> Int?) -> Fault? {
  if percent_shown < limits.min_surge_percent { return :hides_surge }
  lag = measure_lag() else return :lags
  if lag.abs() > limits.max_lag_s { :lags } else { none }
}

// Returns the fault in the site's own swell or any season's, which is the surge's if there are
// both.
pub fn fault_in_any_season(site: Site, opening: F64) -> Fault? {
  claim (result is none) == (always_shows_surge(site, opening) and always_keeps_up(site, opening))
  claim (result == :hides_surge) == not always_shows_surge(site, opening)

  judge(
    site.limits,
    worst.least_percent_shown(site, opening),
    () => worst.longest_lag_seconds(site, opening),
  )
}

// Returns the fault in one season's swell, which is the surge's if there are both.
pub fn fault_in_season(site: Site, season: Season, opening: F64) -> Fault? {
  spec seasonal = site.in_season(season)
  claim (result is none)
    == (shows_surge(seasonal, site.limits, opening) and keeps_up(seasonal, site.limits, opening))
  claim (result == :hides_surge) == not shows_surge(seasonal, site.limits, opening)

  setup = site.in_season(season)
  judge(site.limits, surge.percent_shown(setup, opening), () => trials.lag_seconds(setup, opening))
}
