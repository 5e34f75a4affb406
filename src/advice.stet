// Which inlet to fit, and how often to clean it.
import parallel
import ./dry { is_wet_enough }
import ./life {
  Life, first_faulty_day, is_edge, is_life, is_sound, life_by_halves, life_tried_daily,
  life_tried_daily_until, opening_mm,
}
import ./site { Clogging, Days, Diameter, Setup, Site, millimetres }
import ./surge
import ./trials { Millimetres }
import ./worst

// What decides whether an inlet is recommended.
pub data Candidate {
  inlet: Diameter,
  ripple: Millimetres?,  // when clean, in its roughest season
  life: Life,            // at the fastest rate of clogging
}

pub data Pick { inlet: Diameter, ripple: Millimetres, cleaning_days: Days }

pub data Advice {
  dry_percent: Int,             // of a year
  candidates: List<Candidate>,  // empty if that's over the limit
  pick: Pick?,
}

// Whether its life ends at a fault or the limit, and is long enough just when the inlet really is.
spec fn has_true_verdict(site: Site, candidate: Candidate) -> Bool {
  match candidate.life {
    :unfit(_) => not lasts_long_enough(site, candidate.inlet)
    :lasts(days) => is_edge(site, candidate.inlet, site.fastest_clogging(), days)
      and (days >= site.limits.min_cleaning_days) == lasts_long_enough(site, candidate.inlet)
  }
}

// Its verdict rests on the days up to `min_cleaning_days`, so each of those is tried.
fn candidate(site: Site, inlet: Diameter) -> Candidate {
  claim result.inlet == inlet and result.ripple == worst.largest_ripple(site, millimetres(inlet))
  claim every most: Millimetres {
    is_always_as_smooth_as(site, inlet, most) == (result.ripple is some(ripple) and ripple <= most)
  }

  claim has_true_verdict(site, result)

  Candidate {
    inlet,
    ripple: worst.largest_ripple(site, millimetres(inlet)),
    life: life_tried_daily_until(
      site,
      inlet,
      site.fastest_clogging(),
      site.limits.min_cleaning_days,
    ),
  }
}

spec fn qualifies(candidate: Candidate, min_days: Int) -> Bool {
  candidate.ripple is not none and candidate.life is :lasts(days) and days >= min_days
}

// Picks the smoothest inlet that lasts long enough. Of two as smooth, the wider clogs later.
fn choose(candidates: [Candidate], min_days: Int) -> Pick? {
  claim (result is none) == every other in candidates { not qualifies(other, min_days) }
  claim if result is some(pick) {
    pick.cleaning_days >= min_days and any chosen in candidates {
      chosen.inlet == pick.inlet
        and chosen.ripple == pick.ripple
        and chosen.life == :lasts(pick.cleaning_days)
    }
  }

  claim if result is some(pick) {
    every other in candidates {
      if qualifies(other, min_days) { other.ripple is some(ripple) and pick.ripple <= ripple }
    }
  }

  var best: Pick? = none
  for each_candidate in candidates {
    (some(ripple), :lasts(days)) = (each_candidate.ripple, each_candidate.life) else continue
    if days < min_days { continue }
    if best is some(held)
        and (held.ripple < ripple or held.ripple == ripple and held.inlet >= each_candidate.inlet) {
      continue
    }

    best = Pick { inlet: each_candidate.inlet, ripple, cleaning_days: days }
  }

  best
}

// Whether an estimated life is known to be too long. Unless the pick lasts the longest interval,
// its opening has a fault on the day after its cleaning is due. A fault depends on the opening
// alone, so any inlet that narrows to that size, at any rate, has stepped over one.
fn outlasts_known_fault(
  site: Site,
  pick: Pick,
  inlet: Diameter,
  clogging: Clogging,
  estimate: Life,
) -> Bool {
  :lasts(days) = estimate else return false
  faulty = opening_mm(pick.inlet, site.fastest_clogging(), pick.cleaning_days + 1)
  pick.cleaning_days < site.limits.max_cleaning_days
    and opening_mm(inlet, clogging, days) <= faulty < opening_mm(inlet, clogging, 0)
}

// Whether the pick has no fault on any day, and no other estimate is known to be too long.
fn estimates_hold(site: Site, estimates: [Candidate], pick: Pick) -> Bool {
  claim if result {
    every day in 0..pick.cleaning_days { is_sound(site, pick.inlet, site.fastest_clogging(), day) }
  }

  fastest = site.fastest_clogging()
  not estimates.any(other => outlasts_known_fault(site, pick, other.inlet, fastest, other.life))
    and first_faulty_day(site, pick.inlet, fastest, pick.cleaning_days) is none
}

// Replaces a candidate's estimated life with the exact one.
fn with_life_tried_daily(site: Site, estimate: Candidate) -> Candidate {
  claim result.inlet == estimate.inlet and result.ripple == estimate.ripple
  claim has_true_verdict(site, result)
  claim if result.life is :lasts(days) {
    is_life(site, result.inlet, site.fastest_clogging(), days)
  }

  Candidate { ..estimate, life: life_tried_daily(site, estimate.inlet, site.fastest_clogging()) }
}

spec fn lasts_long_enough(site: Site, inlet: Diameter) -> Bool {
  every day in 0..=site.limits.min_cleaning_days {
    is_sound(site, inlet, site.fastest_clogging(), day)
  }
}

// Whether the clean inlet's ripple is measured, and is at most this.
spec fn is_as_smooth_as(setup: Setup, inlet: Diameter, most: Millimetres) -> Bool {
  trials.ripple(setup, millimetres(inlet)) is some(ripple) and ripple <= most
}

spec fn is_always_as_smooth_as(site: Site, inlet: Diameter, most: Millimetres) -> Bool {
  opaque
  is_as_smooth_as(site.in_own_swell(), inlet, most) and every season in site.listed_seasons() {
    is_as_smooth_as(site.in_season(season), inlet, most)
  }
}

// Whether the pick is as smooth in every swell as any inlet that would have done is in its
// roughest.
spec fn misses_nothing_smoother(site: Site, found: Pick?) -> Bool {
  every inlet in site.inlets_mm {
    every most: Millimetres {
      if lasts_long_enough(site, inlet) and is_always_as_smooth_as(site, inlet, most) {
        found is some(pick) and is_always_as_smooth_as(site, pick.inlet, most)
      }
    }
  }
}

// This goes straight to the surge trial, so it doesn't rest on `is_sound` being right.
spec fn never_hides_surge(site: Site, pick: Pick) -> Bool {
  opaque
  every season in site.listed_seasons() {
    every day in 0..=pick.cleaning_days {
      opening = opening_mm(pick.inlet, site.fastest_clogging(), day)
      surge.percent_shown(site.in_season(season), opening) >= site.limits.min_surge_percent
    }
  }
}

proof fn life_never_hides_surge(site: Site, pick: Pick) {
  claim if is_life(site, pick.inlet, site.fastest_clogging(), pick.cleaning_days) {
    never_hides_surge(site, pick)
  }
}

// Whether these are the site's inlets in order, with their lives all estimated or all exact.
spec fn are_candidates_of(site: Site, candidates: [Candidate]) -> Bool {
  estimates = site.inlets_mm.map(inlet => candidate(site, inlet))
  candidates == estimates
    or candidates == estimates.map(estimate => with_life_tried_daily(site, estimate))
}

pub fn advise(site: Site) -> Advice {
  // No inlet is recommended if it would be dry for more of the year than the keepers allow.
  claim if result.pick is not none { is_wet_enough(site) }

  // The recommended inlet never hides the surge in any season's swell, until its cleaning is due.
  claim if result.pick is some(pick) { never_hides_surge(site, pick) } by {
    if result.pick is some(pick) { life_never_hides_surge(site, pick) }
  }

  // It's sound on every day until then, for long enough, and not on the day after.
  claim if result.pick is some(pick) {
    site.inlets_mm.has(pick.inlet)
      and site.limits.min_cleaning_days <= pick.cleaning_days
      and is_life(site, pick.inlet, site.fastest_clogging(), pick.cleaning_days)
  }

  // It's the smoothest that lasts long enough, judged in its roughest season.
  claim if is_wet_enough(site) { misses_nothing_smoother(site, result.pick) }

  // An inlet is said to last long enough just when it does, whether it's recommended or not.
  claim every other in result.candidates { has_true_verdict(site, other) }

  // The figures that are reported are the ones that the advice came from.
  claim result.dry_percent == dry.percent(site)
  claim site.limits.allows_dry(result.dry_percent) == is_wet_enough(site)
  claim if is_wet_enough(site) {
    are_candidates_of(site, result.candidates)
  } else {
    result.candidates.is_empty()
  }

  claim result.pick == choose(result.candidates, site.limits.min_cleaning_days)
  claim if result.pick is some(pick) {
    worst.largest_ripple(site, millimetres(pick.inlet)) == pick.ripple
  }

  dry_percent = dry.percent(site)
  if not site.limits.allows_dry(dry_percent) {
    return Advice { dry_percent, candidates: [], pick: none }
  }

  estimates = parallel.map(site.inlets_mm, inlet => candidate(site, inlet))
  first_pick = choose(estimates, site.limits.min_cleaning_days)

  // Trying every day of every inlet takes many times as long, so it's kept for a site that needs
  // it.
  if first_pick is some(pick) and not estimates_hold(site, estimates, pick) {
    candidates = estimates.map(estimate => with_life_tried_daily(site, estimate))
    return Advice {
      dry_percent,
      candidates,
      pick: choose(candidates, site.limits.min_cleaning_days),
    }
  }

  Advice { dry_percent, candidates: estimates, pick: first_pick }
}

// Returns how long the recommended inlet lasts at one of the site's rates of clogging. A slower
// rate takes it through the same range of sizes as the fastest, and that range has been tried. So
// a search by halves will do, unless it steps over the fault that was found there.
pub fn life_at_rate(site: Site, pick: Pick, clogging: Clogging) -> Life {
  claim if result is :lasts(days) { is_edge(site, pick.inlet, clogging, days) }

  estimate = life_by_halves(site, pick.inlet, clogging)
  if not outlasts_known_fault(site, pick, pick.inlet, clogging, estimate) { return estimate }
  life_tried_daily(site, pick.inlet, clogging)
}
