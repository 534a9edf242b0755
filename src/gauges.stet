// What the two gauges reported, and which report counts for each day.
import time { Date }
import ./units { Depth, Mm, TotalDepth, most_days, most_hundredths_a_day }

// One day's totals as they were supplied, which may be nonsense such as -999.
pub data Report { main: Mm?, backup: Mm? }

// A date that isn't in the map has no reading from either gauge.
pub type Readings = Map<Date, Report>

// The reading that counts. A missing one holds no depth, so it can't be mistaken for 0 mm.
pub type Rain = main(Depth) | backup(Depth) | missing

pub fn Rain.depth(self) -> Depth? {
  match self {
    :main(depth) | :backup(depth) => depth
    :missing => none
  }
}

spec fn is_valid(reading: Mm?, max_daily: Depth) -> Bool {
  reading is some(mm) and 0 <= mm <= max_daily
}

pub fn Report.rain(self, max_daily: Depth) -> Rain {
  claim match result {
    :main(depth) => is_valid(@main, max_daily) and @main == depth
    :backup(depth) =>
      not is_valid(@main, max_daily) and is_valid(@backup, max_daily) and @backup == depth
    :missing => not is_valid(@main, max_daily) and not is_valid(@backup, max_daily)
  }

  if @main is some(mm) and 0 <= mm <= max_daily { return :main(mm) }
  if @backup is some(mm) and 0 <= mm <= max_daily { return :backup(mm) }
  :missing
}

// Nobody can move a day's rain by tampering with the backup gauge while the main one works.
pub proof fn backup_cannot_override(a: Report, b: Report, max_daily: Depth) {
  require a.main == b.main, is_valid(a.main, max_daily)
  claim a.rain(max_daily) == b.rain(max_daily)
}

pub data Day { date: Date, rain: Rain }

// The days that a statement cites for a phase, an event or the sowing rain.
pub type Period = List<Day> where 1 <= it.size <= most_days, "must list 1 to 1000 days"

pub fn rain_on(readings: Readings, date: Date, max_daily: Depth) -> Rain {
  claim result == if readings.get(date) is some(report) { report.rain(max_daily) } else { :missing }

  supplied = readings.get(date) else return :missing
  supplied.rain(max_daily)
}

// Returns `count` days in a row from day number `first`, including those that nobody reported.
pub fn days_from(readings: Readings, first: Int, count: Size, max_daily: Depth) -> List<Day> {
  claim result.size == count
  claim every at, day in result { day.date.day_number() == first + at }
  claim every day in result { day.rain == rain_on(readings, day.date, max_daily) }

  List.filled_by(count, at => {
    date = Date.from_day_number(first + at)
    Day { date, rain: rain_on(readings, date, max_daily) }
  })
}

pub spec fn Day.hundredths(self) -> Int {
  if @rain is :main(depth) | :backup(depth) { depth.units } else { 0 }
}

pub spec fn hundredths_measured(days: [Day]) -> Int { days.sum(day => day.hundredths()) }

// The rain that is known to have fallen. More may have, if any of the days is missing.
pub fn measured_rain(days: [Day]) -> TotalDepth {
  require days.size <= most_days
  claim never panics
  claim result.units == hundredths_measured(days)
  claim result.units <= most_hundredths_a_day * days.size

  var total: Mm = 0
  for day in days {
    if day.rain.depth() is some(depth) { total += depth }
  }

  total
}

// These are the dates of all the days with no reading, and no others.
pub spec fn lists_gaps(dates: [Date], days: [Day]) -> Bool {
  (every day in days {
    if day.rain is :missing { dates.has(day.date) }
  })
    and (every date in dates {
      any day in days { day.date == date and day.rain is :missing }
    })
}

pub fn missing_dates(days: [Day]) -> List<Date> {
  claim lists_gaps(result, days)

  days.filter(day => day.rain is :missing).map(day => day.date)
}

pub fn backup_dates(days: [Day]) -> List<Date> {
  claim every day in days {
    if day.rain is :backup(_) { result.has(day.date) }
  }

  claim every date in result {
    any day in days { day.date == date and day.rain is :backup(_) }
  }

  days.filter(day => day.rain is :backup(_)).map(day => day.date)
}
