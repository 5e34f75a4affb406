// An opening's ripple, surge and lag at their worst, in the site's own swell and in each season's.
import ./site { Setup, Site }
import ./surge
import ./trials { Millimetres }

// Returns a setup for the site's own swell, and for that of each season that gives one.
fn in_each_swell(site: Site) -> List<Setup> {
  claim any setup in result { identical(setup, site.in_own_swell()) }
  claim every season in site.listed_seasons() {
    any setup in result { identical(setup, site.in_season(season)) }
  }

  claim every setup in result {
    identical(setup, site.in_own_swell())
      or any season in site.listed_seasons() { identical(setup, site.in_season(season)) }
  }

  others = site.listed_seasons().filter(season => season.swell is not none)
  [site.in_own_swell()] + others.map(season => site.in_season(season))
}

// Returns a trial's figure in each swell, or none as soon as one can't be measured.
fn measure_each<T: Owned>(site: Site, trial: fn(Setup) -> T?) -> List<T>? {
  var figures = List<T>()
  for setup in in_each_swell(site) { figures.push(try trial(setup)) }
  figures
}

// Whether one ripple is at least as bad as another. One that can't be measured is the worst of all.
spec fn is_no_smoother(ripple: Millimetres?, other: Millimetres?) -> Bool {
  if ripple is some(size) { other is some(others) and others <= size }
}

// Returns the largest ripple, or none if any can't be measured.
pub fn largest_ripple(site: Site, opening_mm: F64) -> Millimetres? {
  spec own = trials.ripple(site.in_own_swell(), opening_mm)
  claim is_no_smoother(result, own)
  claim every season in site.listed_seasons() {
    is_no_smoother(result, trials.ripple(site.in_season(season), opening_mm))
  }

  claim result == own or any season in site.listed_seasons() {
    result == trials.ripple(site.in_season(season), opening_mm)
  }

  ripples = try measure_each(site, setup => trials.ripple(setup, opening_mm))
  ripples.max()
}

pub fn least_percent_shown(site: Site, opening_mm: F64) -> Int {
  spec own = surge.percent_shown(site.in_own_swell(), opening_mm)
  claim result <= own
  claim every season in site.listed_seasons() {
    result <= surge.percent_shown(site.in_season(season), opening_mm)
  }

  claim result == own or any season in site.listed_seasons() {
    result == surge.percent_shown(site.in_season(season), opening_mm)
  }

  percents = in_each_swell(site).map(setup => surge.percent_shown(setup, opening_mm))
  percents.min() else panic("a site has its own swell")
}

// Whether one lag is at least as bad as another. One that can't be measured is the worst of all.
spec fn is_no_better(lag: Int?, other: Int?) -> Bool {
  if lag is some(seconds) { other is some(others) and others.abs() <= seconds.abs() }
}

// Returns the lag that's furthest from zero, or none if any can't be measured.
pub fn longest_lag_seconds(site: Site, opening_mm: F64) -> Int? {
  spec own = trials.lag_seconds(site.in_own_swell(), opening_mm)
  claim is_no_better(result, own)
  claim every season in site.listed_seasons() {
    is_no_better(result, trials.lag_seconds(site.in_season(season), opening_mm))
  }

  claim result == own or any season in site.listed_seasons() {
    result == trials.lag_seconds(site.in_season(season), opening_mm)
  }

  lags = try measure_each(site, setup => trials.lag_seconds(setup, opening_mm))
  lags.max_by(lag => lag.abs())
}
