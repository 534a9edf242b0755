// Short ways to write weather in tests. Every season starts on 1 June 2026, which is day 1.
import time { Date }
import ./events { Event }
import ./gauges { Day }
import ./units { Mm, Rupees }

// Stands for a day with no valid reading.
pub const gap: Mm = -999

pub fn june(day: Int) -> Date {
  Date { year: 2026, month: 6, day: 1 }.plus_days(day - 1) else panic("tests stay near 2026")
}

pub fn days_of(depths: [Mm]) -> List<Day> {
  List.filled_by(depths.size, at => Day {
    date: june(at + 1),
    rain: if depths[at] == gap { :missing } else { :main(depths[at]) },
  })
}

// Each event's first and last day of June, and what it earns.
pub fn outline(found: [Event]) -> List<(Int, Int, Rupees)> {
  found.map(
    event => (
      Int(event.days[0].date.day),
      Int(event.days[event.days.size - 1].date.day),
      Rupees(event.due_per_ha),
    )
  )
}
