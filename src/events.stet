// What dry spells and downpours have in common: each is some days in a row within a phase.
import ./gauges { Day, Period }
import ./units { Amount, most_paise_a_day }

// Whether a cover pays for each event in its phase, or only for the worst.
pub type Pays = each | worst

pub data Event {
  offset: Size,  // The number of the phase's days that come before it.
  days: Period,
  due_per_ha: Amount,
}

pub spec fn Event.end(self) -> Int { @offset + @days.size }

// The event cites days of this phase, just as they were read.
pub spec fn Event.cites(self, phase_days: [Day]) -> Bool {
  @offset < @end() <= phase_days.size and @days == phase_days[@offset..@end()]
}

// The events are in order, and no two share a day.
pub spec fn are_apart(events: [Event]) -> Bool {
  every later in 0..events.size {
    every earlier in 0..later { events[earlier].end() <= events[later].offset }
  }
}

// Events that share no day add up to no more than the bound for all the days.
pub proof fn total_is_bounded(found: [Event], days: Int) {
  require are_apart(found), days >= 0
  require every event in found {
    event.end() <= days and event.due_per_ha.units <= most_paise_a_day * event.days.size
  }

  decreases found.size
  claim 0 <= found.sum(event => event.due_per_ha.units) <= most_paise_a_day * days

  if found.last() is some(last) { total_is_bounded(found[..found.size - 1], last.offset) }
}
