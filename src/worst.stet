// An opening's surge and lag at their worst, in the site's own swell and in each season's.
import ./sea { Swell }
import ./site { Site }
import ./surge
import ./trials

// Returns the site's own swell and the seasons'. Each is there once, since trials are slow.
fn swells(site: Site) -> List<List<Swell>> {
  var found: List<List<Swell>> = [site.sea.swell]
  for season in site.listed_seasons() {
    if season.swell is some(swell) { found.push_unique(swell) }
  }

  found
}

pub fn percent_shown(site: Site, opening_mm: F64) -> Int {
  spec own = surge.percent_shown(site.without_seasons(), opening_mm)
  claim result <= own
  claim every season in site.listed_seasons() {
    result <= surge.percent_shown(site.in_season(season), opening_mm)
  }

  claim result == own or any season in site.listed_seasons() {
    result == surge.percent_shown(site.in_season(season), opening_mm)
  }

  percents = swells(site).map(swell => surge.percent_shown(site.with_only_swell(swell), opening_mm))
  percents.min() else panic("a site has its own swell")
}

// Whether one lag is at least as bad as another. One that can't be measured is the worst of all.
spec fn is_no_better(lag: Int?, other: Int?) -> Bool {
  if lag is some(seconds) { other is some(others) and others.abs() <= seconds.abs() }
}

// Returns the lag that's furthest from zero, or none if any can't be measured.
pub fn lag_seconds(site: Site, opening_mm: F64) -> Int? {
  spec own = trials.lag_seconds(site.without_seasons(), opening_mm)
  claim is_no_better(result, own)
  claim every season in site.listed_seasons() {
    is_no_better(result, trials.lag_seconds(site.in_season(season), opening_mm))
  }

  claim result == own or any season in site.listed_seasons() {
    result == trials.lag_seconds(site.in_season(season), opening_mm)
  }

  var lags = List<Int>()
  for swell in swells(site) {
    lags.push(try trials.lag_seconds(site.with_only_swell(swell), opening_mm))
  }

  lags.max_by(lag => lag.abs())
}
