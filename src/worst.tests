import ./helpers { lagoon, season_from, site_of, with_inlet_at, with_swell }
import ./sea { Swell }

fn swell_of(height_m: F64) -> List<Swell> { [Swell { height_m, period_s: 60.0 }] }

test "the roughest swell sets every figure, whether it's a season's or the site's own" {
  (own, first, last) = each((1.0, 0.2, 0.5), (0.2, 1.0, 0.5), (0.5, 0.2, 1.0), (0.2, 1.0, 1.0))
  var site = site_of(with_swell(lagoon(), own, 60.0))
  site.seasons = [
    season_from("03-01", swell: swell_of(first)),
    season_from("06-01"),
    season_from("09-01", swell: swell_of(last)),
  ]

  (rough, milder) = (with_swell(lagoon(), 1.0, 60.0), with_swell(lagoon(), 0.5, 60.0))
  expect largest_ripple(site, 12.0) == trials.ripple(rough, 12.0)
  expect largest_ripple(site, 12.0) != trials.ripple(milder, 12.0)
  expect least_percent_shown(site, 12.0) == surge.percent_shown(rough, 12.0)
  expect least_percent_shown(site, 12.0) < surge.percent_shown(milder, 12.0)
  expect longest_lag_seconds(site, 12.0) == trials.lag_seconds(rough, 12.0)
  expect longest_lag_seconds(site, 12.0) != trials.lag_seconds(milder, 12.0)
}

test "a lag that can't be measured in one swell is the worst of all" {
  // The swell's troughs uncover this inlet in every six minutes.
  calm = with_inlet_at(lagoon(), 2.9)
  expect longest_lag_seconds(site_of(calm), 30.0) is not none
  expect longest_lag_seconds(
    Site { ..site_of(calm), seasons: [season_from("01-01", swell: swell_of(2.0))] },
    30.0,
  ) is none

  var rough = site_of(with_swell(calm, 2.0, 60.0))
  rough.seasons = [season_from("01-01", swell: List<Swell>())]
  expect longest_lag_seconds(rough, 30.0) is none
}

test "a ripple that can't be measured in one swell is the worst of all" {
  // Only the swell's crests reach this inlet.
  calm = with_inlet_at(lagoon(), 3.6)
  rough = site_of(with_swell(calm, 1.0, 60.0))
  expect largest_ripple(rough, 30.0) is not none
  expect largest_ripple(
    Site { ..rough, seasons: [season_from("01-01", swell: List<Swell>())] },
    30.0,
  ) is none
  expect largest_ripple(
    Site { ..site_of(calm), seasons: [season_from("01-01", swell: swell_of(1.0))] },
    30.0,
  ) is none
}
