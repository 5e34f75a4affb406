// Which inlet to fit, and how often to clean it.
import parallel
import ./dry { is_wet_enough }
import ./site { Clogging, Days, Diameter, Setup, Site, millimetres }
import ./soundness { Fault, always_keeps_up, always_shows_surge, fault_in_any_season }
import ./surge
import ./trials { Millimetres }
import ./well
import ./worst

pub type Life =
  | unfit(Fault)  // even when clean
  | lasts(Days)   // without a fault, up to the longest time between cleanings

pub fn opening_mm(inlet: Diameter, clogging: Clogging, day: Int) -> F64 {
  well.opening_mm(millimetres(inlet), clogging.mm_per_month, F64(day))
}

spec fn is_sound(site: Site, inlet: Diameter, clogging: Clogging, day: Int) -> Bool {
  always_shows_surge(site, opening_mm(inlet, clogging, day))
    and always_keeps_up(site, opening_mm(inlet, clogging, day))
}

// Whether the inlet is sound on this day, and the next one has a fault or is past the limit.
spec fn is_edge(site: Site, inlet: Diameter, clogging: Clogging, day: Int) -> Bool {
  0 <= day <= site.limits.max_cleaning_days
    and is_sound(site, inlet, clogging, day)
    and (day == site.limits.max_cleaning_days or not is_sound(site, inlet, clogging, day + 1))
}

// Whether it's also sound on every day before.
spec fn is_life(site: Site, inlet: Diameter, clogging: Clogging, days: Int) -> Bool {
  is_edge(site, inlet, clogging, days)
    and every day in 0..days { is_sound(site, inlet, clogging, day) }
}

// Finds a day on which a clogging inlet has no fault, and has one the day after. It searches by
// halves, since growth usually only makes the surge and the lag worse. But a fault can come and go,
// most of all in the lag of an inlet that's often dry, so the true life may be shorter.
fn estimated_life(site: Site, inlet: Diameter, clogging: Clogging) -> Life {
  claim (result is :lasts(_)) == is_sound(site, inlet, clogging, 0)
  claim if result is :lasts(days) { is_edge(site, inlet, clogging, days) }

  if fault_in_any_season(site, opening_mm(inlet, clogging, 0)) is some(found) {
    return :unfit(found)
  }

  var good = 0, bad = site.limits.max_cleaning_days + 1
  while bad - good > 1 {
    invariant 0 <= good < bad <= site.limits.max_cleaning_days + 1

    // The inlet is sound on the good day, and the bad day has a fault or is past the limit.
    invariant is_sound(site, inlet, clogging, good)
    invariant bad > site.limits.max_cleaning_days or not is_sound(site, inlet, clogging, bad)

    day = (good + bad) / 2
    if fault_in_any_season(site, opening_mm(inlet, clogging, day)) is none {
      good = day
    } else {
      bad = day
    }
  }

  :lasts(good)
}

// Tries every day before `end`, and returns the first that has a fault.
fn first_faulty_day(site: Site, inlet: Diameter, clogging: Clogging, end: Days) -> Int? {
  claim every day in 0..(result else end) { is_sound(site, inlet, clogging, day) }
  claim if result is some(day) { 0 <= day < end and not is_sound(site, inlet, clogging, day) }

  // With no growth, each day's trials would be the clean inlet's again.
  clean = opening_mm(inlet, clogging, 0)
  has_fault = parallel.filled_by(end, day => {
    opening = opening_mm(inlet, clogging, day)
    (day == 0 or opening != clean) and fault_in_any_season(site, opening) is not none
  })

  has_fault.find(true)
}

// Estimates a life, and cuts it short if any day up to `last_day` has a fault.
fn life_tried_until(site: Site, inlet: Diameter, clogging: Clogging, last_day: Days) -> Life {
  claim (result is :lasts(_)) == is_sound(site, inlet, clogging, 0)
  claim if result is :lasts(days) {
    is_edge(site, inlet, clogging, days)
      and every day in 0..=min(days, last_day) { is_sound(site, inlet, clogging, day) }
  }

  estimate = estimated_life(site, inlet, clogging)
  :lasts(days) = estimate else return estimate
  if first_faulty_day(site, inlet, clogging, min(days, last_day + 1)) is some(day) {
    :lasts(day - 1)
  } else {
    estimate
  }
}

// Finds the last day before a clogging inlet's first fault.
fn life(site: Site, inlet: Diameter, clogging: Clogging) -> Life {
  claim (result is :lasts(_)) == is_sound(site, inlet, clogging, 0)
  claim if result is :lasts(days) { is_life(site, inlet, clogging, days) }

  life_tried_until(site, inlet, clogging, site.limits.max_cleaning_days)
}

// What decides whether an inlet is recommended.
pub data Candidate {
  inlet: Diameter,
  ripple: Millimetres?,  // when clean, in its roughest season
  life: Life,            // at the fastest rate of clogging
}

pub data Pick { inlet: Diameter, ripple: Millimetres, cleaning_days: Days }

pub data Advice {
  dry_percent: Int,             // of a year
  candidates: List<Candidate>,  // empty if that's over the limit
  pick: Pick?,
}

// Whether its life ends at a fault or the limit, and is long enough just when the inlet really is.
spec fn has_true_verdict(site: Site, candidate: Candidate) -> Bool {
  match candidate.life {
    :unfit(_) => not lasts_long_enough(site, candidate.inlet)
    :lasts(days) => is_edge(site, candidate.inlet, site.fastest_clogging(), days)
      and (days >= site.limits.min_cleaning_days) == lasts_long_enough(site, candidate.inlet)
  }
}

// Its verdict rests on the days up to `min_cleaning_days`, so each of those is tried.
fn candidate(site: Site, inlet: Diameter) -> Candidate {
  claim result.inlet == inlet and result.ripple == worst.largest_ripple(site, millimetres(inlet))
  claim has_true_verdict(site, result)

  Candidate {
    inlet,
    ripple: worst.largest_ripple(site, millimetres(inlet)),
    life: life_tried_until(site, inlet, site.fastest_clogging(), site.limits.min_cleaning_days),
  }
}

spec fn qualifies(candidate: Candidate, min_days: Int) -> Bool {
  candidate.ripple is not none and candidate.life is :lasts(days) and days >= min_days
}

// Picks the smoothest inlet that lasts long enough. Of two as smooth, the wider clogs later.
fn choose(candidates: [Candidate], min_days: Int) -> Pick? {
  claim (result is none) == every other in candidates { not qualifies(other, min_days) }
  claim if result is some(pick) {
    pick.cleaning_days >= min_days and any chosen in candidates {
      chosen.inlet == pick.inlet
        and chosen.ripple == pick.ripple
        and chosen.life == :lasts(pick.cleaning_days)
    }
  }

  claim if result is some(pick) {
    every other in candidates {
      if qualifies(other, min_days) { other.ripple is some(ripple) and pick.ripple <= ripple }
    }
  }

  var best: Pick? = none
  for each_candidate in candidates {
    (some(ripple), :lasts(days)) = (each_candidate.ripple, each_candidate.life) else continue
    if days < min_days { continue }
    if best is some(held)
        and (held.ripple < ripple or held.ripple == ripple and held.inlet >= each_candidate.inlet) {
      continue
    }

    best = Pick { inlet: each_candidate.inlet, ripple, cleaning_days: days }
  }

  best
}

// Whether an estimate has stepped over the opening whose fault ends the pick's life.
fn is_refuted(site: Site, pick: Pick, inlet: Diameter, clogging: Clogging, estimate: Life) -> Bool {
  :lasts(days) = estimate else return false
  faulty = opening_mm(pick.inlet, site.fastest_clogging(), pick.cleaning_days + 1)
  pick.cleaning_days < site.limits.max_cleaning_days
    and opening_mm(inlet, clogging, days) <= faulty < opening_mm(inlet, clogging, 0)
}

// Whether the pick has no fault on any day, and no other estimate is known to be too long.
fn estimates_hold(site: Site, estimates: [Candidate], pick: Pick) -> Bool {
  claim if result {
    every day in 0..pick.cleaning_days { is_sound(site, pick.inlet, site.fastest_clogging(), day) }
  }

  fastest = site.fastest_clogging()
  not estimates.any(other => is_refuted(site, pick, other.inlet, fastest, other.life))
    and first_faulty_day(site, pick.inlet, fastest, pick.cleaning_days) is none
}

fn confirmed(site: Site, estimate: Candidate) -> Candidate {
  claim result.inlet == estimate.inlet and result.ripple == estimate.ripple
  claim has_true_verdict(site, result)
  claim if result.life is :lasts(days) {
    is_life(site, result.inlet, site.fastest_clogging(), days)
  }

  Candidate { ..estimate, life: life(site, estimate.inlet, site.fastest_clogging()) }
}

spec fn lasts_long_enough(site: Site, inlet: Diameter) -> Bool {
  every day in 0..=site.limits.min_cleaning_days {
    is_sound(site, inlet, site.fastest_clogging(), day)
  }
}

// Whether the clean inlet's ripple is measured, and is at most this.
spec fn is_as_smooth_as(setup: Setup, inlet: Diameter, most: Millimetres) -> Bool {
  trials.ripple(setup, millimetres(inlet)) is some(ripple) and ripple <= most
}

spec fn is_always_as_smooth_as(site: Site, inlet: Diameter, most: Millimetres) -> Bool {
  is_as_smooth_as(site.in_own_swell(), inlet, most) and every season in site.listed_seasons() {
    is_as_smooth_as(site.in_season(season), inlet, most)
  }
}

pub fn advise(site: Site) -> Advice {
  // No inlet is recommended if it would be dry for more of the year than the keepers allow.
  claim if result.pick is not none { is_wet_enough(site) }

  // The share that's reported is the site's, and it's over the limit just when the site is too dry.
  claim result.dry_percent == dry.percent(site)
  claim site.limits.allows_dry(result.dry_percent) == is_wet_enough(site)

  // The recommended inlet shows the surge and keeps up with the tide on every day, from when it's
  // clean until its cleaning is due. On the day after, it doesn't.
  claim if result.pick is some(pick) {
    site.inlets_mm.has(pick.inlet)
      and site.limits.min_cleaning_days <= pick.cleaning_days
      and is_life(site, pick.inlet, site.fastest_clogging(), pick.cleaning_days)
  }

  // It never hides the surge in any season's swell, on any day until its cleaning is due.
  claim if result.pick is some(pick) {
    every season in site.listed_seasons() {
      every day in 0..=pick.cleaning_days {
        surge.percent_shown(
          site.in_season(season),
          opening_mm(pick.inlet, site.fastest_clogging(), day),
        ) >= site.limits.min_surge_percent
      }
    }
  }

  // An inlet that would have done is only passed over for one that's at least as smooth.
  claim every inlet in site.inlets_mm {
    if is_wet_enough(site)
        and lasts_long_enough(site, inlet)
        and worst.largest_ripple(site, millimetres(inlet)) is some(ripple) {
      result.pick is some(pick) and pick.ripple <= ripple
    }
  }

  claim if result.pick is some(pick) {
    worst.largest_ripple(site, millimetres(pick.inlet)) == pick.ripple
  }

  // In no season is it rougher than an inlet that would have done is in its roughest.
  claim every inlet in site.inlets_mm {
    every most: Millimetres {
      if is_wet_enough(site)
          and lasts_long_enough(site, inlet)
          and is_always_as_smooth_as(site, inlet, most) {
        result.pick is some(pick) and is_always_as_smooth_as(site, pick.inlet, most)
      }
    }
  }

  // An inlet is said to last long enough just when it does, whether it's recommended or not.
  claim every other in result.candidates { has_true_verdict(site, other) }

  spec estimated = site.inlets_mm.map(inlet => candidate(site, inlet))
  claim if is_wet_enough(site) {
    result.candidates == estimated
      or result.candidates == estimated.map(estimate => confirmed(site, estimate))
  } else {
    result.candidates.is_empty()
  }

  claim result.pick == choose(result.candidates, site.limits.min_cleaning_days)

  dry_percent = dry.percent(site)
  if not site.limits.allows_dry(dry_percent) {
    return Advice { dry_percent, candidates: [], pick: none }
  }

  estimates = parallel.map(site.inlets_mm, inlet => candidate(site, inlet))
  first_pick = choose(estimates, site.limits.min_cleaning_days)

  // Trying every day of every inlet takes many times as long, so it's kept for a site that needs
  // it.
  if first_pick is some(pick) and not estimates_hold(site, estimates, pick) {
    candidates = estimates.map(estimate => confirmed(site, estimate))
    return Advice {
      dry_percent,
      candidates,
      pick: choose(candidates, site.limits.min_cleaning_days),
    }
  }

  Advice { dry_percent, candidates: estimates, pick: first_pick }
}

// Returns how long the recommended inlet lasts at one of the site's rates of clogging. A slower
// rate takes it through the same range of sizes as the fastest, and that range has been tried.
pub fn life_of_pick(site: Site, pick: Pick, clogging: Clogging) -> Life {
  claim if result is :lasts(days) { is_edge(site, pick.inlet, clogging, days) }

  estimate = estimated_life(site, pick.inlet, clogging)
  if not is_refuted(site, pick, pick.inlet, clogging, estimate) { return estimate }
  life(site, pick.inlet, clogging)
}
