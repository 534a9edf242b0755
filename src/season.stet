// Settles a season. This is the library's main call.
part proofs/season

import time { Date }
import ./farm_amounts { exact_paise, for_area, minimum_for, paise_minimum, paise_top_up, topped_up }
import ./gauges { Day, Readings, days_from, rain_on }
import ./phases { Phase, PhaseStatement }
import ./policy { Policy }
import ./sowing
import ./statements { Statement, paise_complete, paise_if_complete }
import ./units { Area, Rupees }

pub fn settle(terms: Policy, readings: Readings, area: Area) -> Statement {
  // Every valid policy gets a statement, whatever the readings are.
  claim never panics
  claim terminates

  claim result.policy == terms.name, result.area_ha == area

  // Sowing rests on the reading that counts for each day of the window, and on no other day.
  spec opens = terms.sowing.opens.day_number()
  spec closes = terms.sowing.closes.day_number()
  spec window = days_from(readings, opens, closes - opens + 1, terms.max_daily_mm)
  claim terms.sowing.gives(result.sowing, window)
  claim opens <= result.sowing.date.day_number() <= closes
  claim if result.sowing.rain is some(cited) {
    every day in cited { day.rain == rain_on(readings, day.date, terms.max_daily_mm) }
  } else {
    result.sowing.date == terms.sowing.closes
  }

  // No day before the phases passes for a dry one: the statement names just those with no reading.
  claim every date in result.sowing.missing {
    rain_on(readings, date, terms.max_daily_mm) is :missing
  }

  claim every day in window {
    if day.rain is :missing and day.date.day_number() <= result.sowing.date.day_number() {
      result.sowing.missing.has(day.date)
    }
  }

  // Nor does the backup gauge decide one unseen: the statement names just the days that it
  // supplied.
  claim result.sowing.backup is some(named) and every date in named {
    opens <= date.day_number() <= result.sowing.date.day_number()
      and rain_on(readings, date, terms.max_daily_mm) is :backup(_)
  }

  claim every day in window {
    if day.rain is :backup(_) and day.date.day_number() <= result.sowing.date.day_number() {
      result.sowing.backup is some(named) and named.has(day.date)
    }
  }

  // The phases have the policy's lengths, and follow one another from the day after sowing.
  claim result.phases.size == terms.phases.size
  claim follow_on(result.phases, terms.phases, result.sowing.date.day_number() + 1)
  claim share_no_day(result.phases)

  // Of the readings, only a phase's own days have a say in its statement.
  claim every phase in result.phases { is_faithful(phase, terms, readings) }
  claim every at, phase in result.phases {
    phase == terms.phases[at].assess(phase.days, terms.dry_below_mm)
  }

  // Each payment is what the policy's table gives, and none is left out.
  claim every at, phase in result.phases { terms.phases[at].gives(phase, terms.dry_below_mm) }

  // Up to the caps, all that the statement cites is paid, and nothing else but its top-up.
  claim every phase in result.phases { phase.due_per_ha.units == phase.paise_cited() }
  claim every at, phase in result.phases {
    phase.paid_per_ha.units == min(phase.paise_cited(), terms.phases[at].cap_per_ha.units)
  }

  claim result.due_per_ha.units == result.phases.sum(phase => phase.paid_per_ha.units)
  claim result.paid_per_ha.units == min(
    result.phases.sum(phase => phase.paid_per_ha.units),
    min(terms.sum_insured_per_ha, terms.season_cap_per_ha else terms.sum_insured_per_ha).units,
  )
  claim result.payout.units == exact_paise(result.paid_per_ha.units, area) + result.top_up.units

  // A small payout is topped up to the minimum, as far as the caps allow.
  claim result.farm_minimum.units == paise_minimum(terms, area)
  claim result.top_up.units
    == paise_top_up(terms, area, exact_paise(result.paid_per_ha.units, area))

  // The payout never exceeds the sum insured, or a cap.
  claim result.sum_insured.units == exact_paise(terms.sum_insured_per_ha.units, area)
  claim result.payout <= result.sum_insured
  claim if terms.season_cap_per_ha is some(cap) {
    result.paid_per_ha <= cap and result.payout.units <= exact_paise(cap.units, area)
  }

  rule = terms.sowing
  sown =
    rule.find(days_from(readings, rule.opens.day_number(), rule.window_days(), terms.max_daily_mm))
  assessed = assess_phases(terms, readings, sown.date.day_number() + 1)
  due_per_ha = assessed.sum(phase => Rupees(phase.paid_per_ha))
  paid_per_ha = min(due_per_ha, terms.limit_per_ha())
  earned = for_area(paid_per_ha, area)
  farm_minimum = minimum_for(terms, area)
  payout = topped_up(earned, farm_minimum)
  Statement {
    policy: terms.name,
    area_ha: area,
    sum_insured: for_area(terms.sum_insured_per_ha, area),
    sowing: sown,
    phases: assessed,
    due_per_ha,
    paid_per_ha,
    farm_minimum,
    top_up: payout - earned,
    payout,
  }
}

// The phase's payments rest on what the gauges reported on its own days.
spec fn is_faithful(phase: PhaseStatement, terms: Policy, readings: Readings) -> Bool {
  (every day in phase.days { day.rain == rain_on(readings, day.date, terms.max_daily_mm) })
    and phase.cites_own_days()
    and phase.counts_no_gap_as_dry(terms.dry_below_mm)
}

spec fn days_in(growth: [Phase]) -> Int { growth.sum(phase => phase.days) }

spec fn follow_on(assessed: [PhaseStatement], growth: [Phase], first_day: Int) -> Bool {
  assessed.size == growth.size and every at, phase in assessed {
    phase.name == growth[at].name
      and phase.days.size == growth[at].days
      and every offset, day in phase.days {
        day.date.day_number() == first_day + days_in(growth[..at]) + offset
      }
  }
}

spec fn share_no_day(assessed: [PhaseStatement]) -> Bool {
  every later in 0..assessed.size {
    every earlier in 0..later {
      every a in assessed[earlier].days {
        every b in assessed[later].days { a.date != b.date }
      }
    }
  }
}

fn assess_phases(terms: Policy, readings: Readings, first_day: Int) -> List<PhaseStatement> {
  claim result.size == terms.phases.size
  claim every at, phase in result {
    phase.paid_per_ha.units == min(phase.paise_cited(), terms.phases[at].cap_per_ha.units)
  }

  claim every at, phase in result { terms.phases[at].gives(phase, terms.dry_below_mm) }
  claim every phase in result { phase.due_per_ha.units == phase.paise_cited() }
  claim every phase in result { is_faithful(phase, terms, readings) }
  claim share_no_day(result)
  claim follow_on(result, terms.phases, first_day)
  claim every at, phase in result {
    phase == terms.phases[at].assess(phase.days, terms.dry_below_mm)
  }

  var assessed = List<PhaseStatement>(), next_day = first_day
  for at, phase in terms.phases {
    invariant next_day == first_day + days_in(terms.phases[..at])
    invariant follow_on(assessed, terms.phases[..at], first_day)
    invariant every done in assessed {
      every day in done.days { day.date.day_number() < next_day }
    }

    days = days_from(readings, next_day, phase.days, terms.max_daily_mm)
    assessed.push(phase.assess(days, terms.dry_below_mm))
    next_day += phase.days
  }

  assessed
}
