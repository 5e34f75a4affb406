// An opening's ripple, surge and lag at their worst, in the site's own swell and in each season's.
import ./site { Setup, Site }
import ./surge
import ./trials { Millimetres }

// Returns the site in its own swell, and in that of each season that gives one.
fn in_each_swell(site: Site) -> List<Setup> {
  claim any tried in result { identical(tried, site.in_own_swell()) }
  claim every season in site.listed_seasons() {
    any tried in result { identical(tried, site.in_season(season)) }
  }

  claim every tried in result {
    identical(tried, site.in_own_swell())
      or any season in site.listed_seasons() { identical(tried, site.in_season(season)) }
  }

  others = site.listed_seasons().filter(season => season.swell is not none)
  [site.in_own_swell()] + others.map(season => site.in_season(season))
}

// Whether one ripple is at least as bad as another. One that can't be measured is the worst of all.
spec fn is_no_smoother(ripple: Millimetres?, other: Millimetres?) -> Bool {
  if ripple is some(size) { other is some(others) and others <= size }
}

// Returns the largest ripple, or none if any can't be measured.
pub fn ripple(site: Site, opening_mm: F64) -> Millimetres? {
  spec own = trials.ripple(site.in_own_swell(), opening_mm)
  claim is_no_smoother(result, own)
  claim every season in site.listed_seasons() {
    is_no_smoother(result, trials.ripple(site.in_season(season), opening_mm))
  }

  claim result == own or any season in site.listed_seasons() {
    result == trials.ripple(site.in_season(season), opening_mm)
  }

  var ripples = List<Millimetres>()
  setups = in_each_swell(site)
  for at, tried in setups {
    invariant ripples.size == at
    invariant every done in 0..at { trials.ripple(setups[done], opening_mm) == ripples[done] }

    ripples.push(try trials.ripple(tried, opening_mm))
  }

  ripples.max()
}

pub fn percent_shown(site: Site, opening_mm: F64) -> Int {
  spec own = surge.percent_shown(site.in_own_swell(), opening_mm)
  claim result <= own
  claim every season in site.listed_seasons() {
    result <= surge.percent_shown(site.in_season(season), opening_mm)
  }

  claim result == own or any season in site.listed_seasons() {
    result == surge.percent_shown(site.in_season(season), opening_mm)
  }

  percents = in_each_swell(site).map(tried => surge.percent_shown(tried, opening_mm))
  percents.min() else panic("a site has its own swell")
}

// Whether one lag is at least as bad as another. One that can't be measured is the worst of all.
spec fn is_no_better(lag: Int?, other: Int?) -> Bool {
  if lag is some(seconds) { other is some(others) and others.abs() <= seconds.abs() }
}

// Returns the lag that's furthest from zero, or none if any can't be measured.
pub fn lag_seconds(site: Site, opening_mm: F64) -> Int? {
  spec own = trials.lag_seconds(site.in_own_swell(), opening_mm)
  claim is_no_better(result, own)
  claim every season in site.listed_seasons() {
    is_no_better(result, trials.lag_seconds(site.in_season(season), opening_mm))
  }

  claim result == own or any season in site.listed_seasons() {
    result == trials.lag_seconds(site.in_season(season), opening_mm)
  }

  var lags = List<Int>()
  setups = in_each_swell(site)
  for at, tried in setups {
    invariant lags.size == at
    invariant every done in 0..at { trials.lag_seconds(setups[done], opening_mm) == lags[done] }

    lags.push(try trials.lag_seconds(tried, opening_mm))
  }

  lags.max_by(lag => lag.abs())
}
