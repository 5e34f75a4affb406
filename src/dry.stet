// The dry share: how much of a year the inlet is out of the water.
import ./sea
import ./site { Site }
import ./year { days_per_year, moments_per_day, moments_per_year, seconds_per_moment }

// Returns the sea, with its season's swell, this many days after 1 January.
fn sea_on(site: Site, day: Int) -> sea.Conditions {
  site.in_season(site.season_on(year.common_date(day))).sea
}

// How many of a year's moments are dry. They're six minutes apart, and the first is at time 0,
// which is the start of 1 January.
spec fn dry_moments(site: Site) -> Int {
  range_list(0, 87_600).count(moment => {
    sea_on(site, moment / 240).is_dry_at(site.well.inlet_height_m, 360.0 * F64(moment))
  })
}

pub spec fn is_wet_enough(site: Site) -> Bool {
  100 * dry_moments(site) <= site.limits.max_dry_percent * 87_600
}

// Returns the percentage of a year's moments that are dry, rounded up.
pub fn percent(site: Site) -> Int {
  claim (result - 1) * 87_600 < 100 * dry_moments(site) <= result * 87_600

  seas = List.filled_by(days_per_year, day => sea_on(site, day))
  var dry = 0
  for moment in 0..moments_per_year {
    time = F64(seconds_per_moment) * F64(moment)
    if seas[moment / moments_per_day].is_dry_at(site.well.inlet_height_m, time) { dry += 1 }
  }

  (100 * dry).ceil_div(moments_per_year)
}
