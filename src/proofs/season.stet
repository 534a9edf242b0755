part of season

// It's safe to close a claim on a final statement: whatever is supplied later for the days that
// have no reading, the season is settled just as it was.
pub proof fn final_statement_stands(
  terms: Policy,
  readings: Readings,
  later: Readings,
  area: Area,
) {
  require every date: Date {
    rain_on(readings, date, terms.max_daily_mm) is :missing
      or rain_on(later, date, terms.max_daily_mm) == rain_on(readings, date, terms.max_daily_mm)
  }

  claim if not settle(terms, readings, area).is_provisional() {
    settle(terms, later, area) == settle(terms, readings, area)
  }

  spec first = settle(terms, readings, area)
  spec second = settle(terms, later, area)
  if not first.is_provisional() {
    spec opens = terms.sowing.opens.day_number()
    spec count = terms.sowing.closes.day_number() - opens + 1
    spec window = days_from(readings, opens, count, terms.max_daily_mm)
    spec later_window = days_from(later, opens, count, terms.max_daily_mm)
    prove every at, day in window { day.date == later_window[at].date }
    sowing.sowing_without_gaps_stands(
      terms.sowing, window, first.sowing, later_window, second.sowing,
    )
    prove every at, phase in first.phases { second.phases[at].days == phase.days } by {
      prove every offset, day in phase.days { second.phases[at].days[offset].date == day.date }
      prove every offset, day in phase.days { second.phases[at].days[offset] == day }
    }

    prove second.phases == first.phases
  }
}
