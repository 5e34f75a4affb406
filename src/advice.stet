// Which inlet to fit, and how often to clean it.
import parallel
import ./site { Clogging, Days, Diameter, Site, millimetres }
import ./surge
import ./trials { Millimetres }
import ./well

pub type Fault = hides_surge | lags

pub type Life =
  | unfit(Fault)  // even when clean
  | lasts(Days)   // without a fault, up to the longest time between cleanings

pub fn opening_mm(inlet: Diameter, clogging: Clogging, day: Int) -> F64 {
  well.opening_mm(millimetres(inlet), clogging.mm_per_month, F64(day))
}

spec fn shows_surge(site: Site, opening: F64) -> Bool {
  surge.percent_shown(site, opening) >= site.limits.min_surge_percent
}

spec fn keeps_up(site: Site, opening: F64) -> Bool {
  trials.lag_seconds(site, opening) is some(lag) and lag.abs() <= site.limits.max_lag_s
}

spec fn is_sound(site: Site, inlet: Diameter, clogging: Clogging, day: Int) -> Bool {
  shows_surge(site, opening_mm(inlet, clogging, day))
    and keeps_up(site, opening_mm(inlet, clogging, day))
}

// A lag that can't be measured counts as too long.
fn fault(site: Site, opening: F64) -> Fault? {
  claim (result is none) == (shows_surge(site, opening) and keeps_up(site, opening))

  if surge.percent_shown(site, opening) < site.limits.min_surge_percent { return :hides_surge }
  lag = trials.lag_seconds(site, opening) else return :lags
  if lag.abs() > site.limits.max_lag_s { :lags } else { none }
}

// Finds the last day on which a clogging inlet has no fault. It searches by halves, since growth
// only makes the surge and the lag worse.
pub fn life(site: Site, inlet: Diameter, clogging: Clogging) -> Life {
  claim (result is :lasts(_)) == is_sound(site, inlet, clogging, 0)
  claim if result is :lasts(days) {
    days <= site.limits.max_cleaning_days
      and is_sound(site, inlet, clogging, days)
      and (days == site.limits.max_cleaning_days or not is_sound(site, inlet, clogging, days + 1))
  }

  if fault(site, opening_mm(inlet, clogging, 0)) is some(found) { return :unfit(found) }

  var good = 0, bad = site.limits.max_cleaning_days + 1
  while bad - good > 1 {
    invariant 0 <= good < bad <= site.limits.max_cleaning_days + 1

    // The inlet is sound on the good day, and the bad day has a fault or is past the limit.
    invariant is_sound(site, inlet, clogging, good)
    invariant bad > site.limits.max_cleaning_days or not is_sound(site, inlet, clogging, bad)

    day = (good + bad) / 2
    if fault(site, opening_mm(inlet, clogging, day)) is none { good = day } else { bad = day }
  }

  :lasts(good)
}

// What decides whether an inlet is recommended.
pub data Candidate {
  inlet: Diameter,
  ripple: Millimetres?,  // when clean
  life: Life,            // at the fastest rate of clogging
}

pub data Pick { inlet: Diameter, ripple: Millimetres, cleaning_days: Days }

pub data Advice { candidates: List<Candidate>, pick: Pick? }

fn candidate(site: Site, inlet: Diameter) -> Candidate {
  Candidate {
    inlet,
    ripple: trials.ripple(site, millimetres(inlet)),
    life: life(site, inlet, site.fastest_clogging()),
  }
}

spec fn qualifies(candidate: Candidate, min_days: Int) -> Bool {
  candidate.ripple is not none and candidate.life is :lasts(days) and days >= min_days
}

// Picks the smoothest inlet that lasts long enough. Of two as smooth, the wider clogs later.
fn choose(candidates: [Candidate], min_days: Int) -> Pick? {
  claim (result is none) == every other in candidates { not qualifies(other, min_days) }
  claim if result is some(pick) {
    pick.cleaning_days >= min_days and any chosen in candidates {
      chosen.inlet == pick.inlet
        and chosen.ripple == pick.ripple
        and chosen.life == :lasts(pick.cleaning_days)
    }
  }

  claim if result is some(pick) {
    every other in candidates {
      if qualifies(other, min_days) { other.ripple is some(ripple) and pick.ripple <= ripple }
    }
  }

  var best: Pick? = none
  for each_candidate in candidates {
    (some(ripple), :lasts(days)) = (each_candidate.ripple, each_candidate.life) else continue
    if days < min_days { continue }
    if best is some(held)
        and (held.ripple < ripple or held.ripple == ripple and held.inlet >= each_candidate.inlet) {
      continue
    }

    best = Pick { inlet: each_candidate.inlet, ripple, cleaning_days: days }
  }

  best
}

pub fn advise(site: Site) -> Advice {
  // The recommended inlet shows the surge and keeps up with the tide, both when it's clean and on
  // the day that its cleaning is due.
  claim if result.pick is some(pick) {
    site.inlets_mm.has(pick.inlet)
      and site.limits.min_cleaning_days <= pick.cleaning_days <= site.limits.max_cleaning_days
      and is_sound(site, pick.inlet, site.fastest_clogging(), 0)
      and is_sound(site, pick.inlet, site.fastest_clogging(), pick.cleaning_days)
  }

  claim result.candidates == site.inlets_mm.map(inlet => candidate(site, inlet))
  claim result.pick == choose(result.candidates, site.limits.min_cleaning_days)

  candidates = parallel.map(site.inlets_mm, inlet => candidate(site, inlet))
  pick = choose(candidates, site.limits.min_cleaning_days)
  Advice { candidates, pick }
}
