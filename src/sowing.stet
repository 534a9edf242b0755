// Finds the day that the crop's first phase starts.
import json { Json }
import time { Date }
import ./gauges { Day, Period, measured_rain }
import ./units { DayCount, Depth }

// Sowing rain is at least `rain_mm` within `within_days` days in a row. Only rain from `opens` to
// `closes`, both included, counts toward it.
pub data SowingRule { opens: Date, closes: Date, rain_mm: Depth, within_days: DayCount }
  where 0 <= closes.day_number() - opens.day_number() < 1000, "must be open for 1 to 1000 days",
    rain_mm > 0, "must have rain_mm above 0"

SowingRule is Json

pub fn SowingRule.window_days(self) -> DayCount { @closes.day_number() - @opens.day_number() + 1 }

// Whether valid readings can add up to sowing rain.
pub fn SowingRule.is_reachable(self, max_daily: Depth) -> Bool {
  @rain_mm <= max_daily * min(@within_days, @window_days())
}

pub data Sowing {
  // The phases start on the day after this.
  date: Date,
  // The days that made up the sowing rain. It's none if the window closed without any.
  rain: Period?,
  // Days up to and including `date` that the backup gauge supplied, where a late main reading may
  // move the sowing. It's none in older saved statements, which have only the days of `rain`.
  backup: List<Date>? = none,
  // Days up to and including `date` with no reading. Sowing rain may have come on them.
  missing: List<Date>,
}

// The days that count toward sowing rain on the day at position `last`.
fn SowingRule.days_up_to(self, window: [Day], last: Size) -> [Day] {
  window[max(last + 1 - @within_days, 0)..last + 1]
}

spec fn SowingRule.is_met(self, window: [Day], at: Int) -> Bool {
  0 <= at < window.size
    and gauges.hundredths_measured(window[..at + 1].last_items(@within_days)) >= @rain_mm.units
}

fn SowingRule.has_enough(self, window: [Day], at: Size) -> Bool {
  require at < window.size
  claim result == @is_met(window, at)

  measured_rain(@days_up_to(window, at)) >= @rain_mm
}

fn SowingRule.first_day_met(self, window: [Day]) -> Size? {
  claim if result is some(at) { @is_met(window, at) }
  claim every earlier in 0..(result else window.size) { not @is_met(window, earlier) }

  for at in 0..window.size {
    if @has_enough(window, at) { return at }
  }

  none
}

// Sowing is on the first day that the measured rain was enough, and cites that rain. Failing that,
// it's on the window's last day. Either way it names the missing and the backup's days up to then.
pub spec fn SowingRule.gives(self, sown: Sowing, window: [Day]) -> Bool {
  any at in 0..window.size {
    sown.date == window[at].date
      and (every earlier in 0..at { not @is_met(window, earlier) })
      and (if sown.rain is some(cited) {
        @is_met(window, at) and cited == window[..at + 1].last_items(@within_days)
      } else {
        not @is_met(window, at) and at == window.size - 1
      })
      and gauges.lists_gaps(sown.missing, window[..at + 1])
      and sown.backup == gauges.backup_dates(window[..at + 1])
  }
}

pub fn SowingRule.find(self, window: [Day]) -> Sowing {
  require not window.is_empty()
  claim @gives(result, window)

  met = @first_day_met(window)
  sown = met else (window.size - 1)
  Sowing {
    date: window[sown].date,
    rain: met.map(at => copy @days_up_to(window, at)),
    backup: gauges.backup_dates(window[..sown + 1]),
    missing: gauges.missing_dates(window[..sown + 1]),
  }
}

// If no day up to sowing was missing, readings that are supplied for other days can't move it.
pub proof fn sowing_without_gaps_stands(
  rule: SowingRule,
  window: [Day],
  sown: Sowing,
  later: [Day],
  sown_later: Sowing,
) {
  require later.size == window.size,
    every at, day in window { day.rain is :missing or day == later[at] }
  require rule.gives(sown, window), rule.gives(sown_later, later), sown.missing.is_empty()
  claim sown_later == sown

  prove every at in 0..window.size {
    if gauges.lists_gaps(sown.missing, window[..at + 1]) { later[..at + 1] == window[..at + 1] }
  }
}
