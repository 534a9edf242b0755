part of season

// `later` has the same rain on every day that had a reading.
pub spec fn only_fills_gaps(terms: Policy, readings: Readings, later: Readings) -> Bool {
  every date: Date {
    rain_on(readings, date, terms.max_daily_mm) is :missing
      or rain_on(later, date, terms.max_daily_mm) == rain_on(readings, date, terms.max_daily_mm)
  }
}

// Of the same dates, read before and after the gaps are filled, only the missing ones differ.
proof fn measured_days_stand(
  terms: Policy,
  readings: Readings,
  later: Readings,
  days: [Day],
  later_days: [Day],
) {
  require only_fills_gaps(terms, readings, later), days.size == later_days.size
  require every at, day in days { day.date.day_number() == later_days[at].date.day_number() }
  require every day in days { day.rain == rain_on(readings, day.date, terms.max_daily_mm) }
  require every day in later_days { day.rain == rain_on(later, day.date, terms.max_daily_mm) }
  claim every at, day in days { day.rain is :missing or day == later_days[at] }
  claim if every day in days { day.rain is not :missing } { later_days == days }
}

// If no day up to sowing was missing, filling gaps changes neither the sowing nor a phase that had
// all its readings.
proof fn complete_phases_stand(terms: Policy, readings: Readings, later: Readings, area: Area) {
  require only_fills_gaps(terms, readings, later)

  spec first = settle(terms, readings, area)
  spec second = settle(terms, later, area)
  claim if first.sowing.missing.is_empty() {
    second.sowing == first.sowing and every at, phase in first.phases {
      if every day in phase.days { day.rain is not :missing } { second.phases[at] == phase }
    }
  }

  if first.sowing.missing.is_empty() {
    spec opens = terms.sowing.opens.day_number()
    spec count = terms.sowing.closes.day_number() - opens + 1
    spec window = days_from(readings, opens, count, terms.max_daily_mm)
    spec later_window = days_from(later, opens, count, terms.max_daily_mm)
    measured_days_stand(terms, readings, later, window, later_window)
    sowing.sowing_without_gaps_stands(
      terms.sowing, window, first.sowing, later_window, second.sowing,
    )
    prove every at, phase in first.phases {
      if every day in phase.days { day.rain is not :missing } {
        second.phases[at].days == phase.days
      }
    } by {
      measured_days_stand(terms, readings, later, phase.days, second.phases[at].days)
    }
  }
}

// It's safe to close a claim on a final statement: whatever is supplied later for the days that
// have no reading, the season is settled just as it was.
pub proof fn final_statement_stands(
  terms: Policy,
  readings: Readings,
  later: Readings,
  area: Area,
) {
  require only_fills_gaps(terms, readings, later)
  claim if not settle(terms, readings, area).is_provisional() {
    settle(terms, later, area) == settle(terms, readings, area)
  }

  complete_phases_stand(terms, readings, later, area)
}

// The assured amount is what the complete phases pay, under the policy's own caps and minimum.
pub proof fn assured_counts_complete_phases(terms: Policy, readings: Readings, area: Area) {
  spec statement = settle(terms, readings, area)
  spec limit = min(terms.sum_insured_per_ha, terms.season_cap_per_ha else terms.sum_insured_per_ha)
  spec earned = exact_paise(min(paise_complete(statement.phases), limit.units), area)
  claim statement.assured().units
    == if statement.sowing.missing.is_empty() {
      earned + paise_top_up(terms, area, earned)
    } else {
      0
    }

  claim statement.assured() <= statement.payout
  claim statement.is_provisional() or statement.assured() == statement.payout

  sum_le(statement.phases, phase => paise_if_complete(phase), phase => phase.paid_per_ha.units)
}

// It's safe to pay the assured amount: no reading for a missing day can take any of it back.
pub proof fn assured_never_falls(terms: Policy, readings: Readings, later: Readings, area: Area) {
  require only_fills_gaps(terms, readings, later)
  claim settle(terms, readings, area).assured() <= settle(terms, later, area).assured()

  spec first = settle(terms, readings, area)
  spec second = settle(terms, later, area)
  if first.sowing.missing.is_empty() {
    complete_phases_stand(terms, readings, later, area)
    complete_phases_add_up(first.phases, second.phases)
    assured_counts_complete_phases(terms, readings, area)
    assured_counts_complete_phases(terms, later, area)
  }
}

proof fn complete_phases_add_up(first: [PhaseStatement], second: [PhaseStatement]) {
  require first.size == second.size
  require every at, phase in first { paise_if_complete(phase) <= paise_if_complete(second[at]) }
  decreases first.size
  claim paise_complete(first) <= paise_complete(second)

  if not first.is_empty() {
    complete_phases_add_up(first[..first.size - 1], second[..second.size - 1])
  }
}

// What's assured now is within any later payout, and is all of it if the statement is final.
pub proof fn assured_stands(terms: Policy, readings: Readings, later: Readings, area: Area) {
  require only_fills_gaps(terms, readings, later)

  spec first = settle(terms, readings, area)
  spec due = settle(terms, later, area).payout
  claim first.assured() <= due
  claim first.is_provisional() or (first.assured() == due and first.payout == due)

  assured_never_falls(terms, readings, later, area)
  assured_counts_complete_phases(terms, later, area)
  final_statement_stands(terms, readings, later, area)
}

// The area only scales a statement, so one statement serves all the farms around a station.
pub proof fn area_changes_no_rate(terms: Policy, readings: Readings, area: Area, other: Area) {
  spec first = settle(terms, readings, area)
  spec second = settle(terms, readings, other)
  claim first.sowing == second.sowing, first.phases == second.phases
  claim first.paid_per_ha == second.paid_per_ha
}

// Beside the same policy with no minimum, no farm gets less, and one that got nothing still does.
pub proof fn minimum_does_no_harm(terms: Policy, readings: Readings, area: Area) {
  spec offered = settle(terms, readings, area)
  spec plain = settle(Policy { ..terms, minimum_payout: 0 }, readings, area)
  claim plain.payout <= offered.payout, plain.assured() <= offered.assured()
  claim if plain.payout == 0 { offered.payout == 0 }
  claim if plain.assured() == 0 { offered.assured() == 0 }

  // The top-up is all that's added, and the figures for each hectare are the same.
  claim offered.payout.units == plain.payout.units + offered.top_up.units
  claim offered.sowing == plain.sowing, offered.phases == plain.phases
  claim offered.due_per_ha == plain.due_per_ha, offered.paid_per_ha == plain.paid_per_ha
}
