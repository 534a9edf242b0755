// A policy's terms. Its money is for each hectare, so one policy serves all the farms near a gauge.
import json { Json }
import ./phases { Phase }
import ./sowing { SowingRule }
import ./units { Depth, Rate }

pub type Phases = List<Phase> where not it.is_empty(), "must list at least one phase"

pub data Policy {
  name: Text,
  sum_insured_per_ha: Rate,
  season_cap_per_ha: Rate? = none,
  dry_below_mm: Depth,  // A day with less rain than this is dry.
  max_daily_mm: Depth,  // A reading above this is a fault in the gauge.
  sowing: SowingRule,
  phases: Phases,  // Each starts on the day after the one before it ends.
}
  where 0 < dry_below_mm <= max_daily_mm, "must have dry_below_mm above 0 and at most max_daily_mm",
    ends_within_calendar(sowing, phases), "must end by the year 9999"

Policy is Json

// Unknown fields are refused, since a misspelled cover would otherwise silently pay nothing.
pub fn parse_policy(text: Str) -> Policy { json.decode_strict<Policy>(text) }

fn ends_within_calendar(rule: SowingRule, growth: [Phase]) -> Bool {
  rule.closes.plus_days(growth.sum(phase => Int(phase.days))) is not none
}

// The most that a season pays for each hectare.
pub fn Policy.limit_per_ha(self) -> Rate {
  min(@season_cap_per_ha else @sum_insured_per_ha, @sum_insured_per_ha)
}
