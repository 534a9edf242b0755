// A policy's terms. Its money, apart from the minimum, is for each hectare, so one policy serves
// all the farms near a gauge.
import json { Json }
import ./phases { Phase }
import ./sowing { SowingRule }
import ./units { Depth, PolicyAmount, Rate }

pub type Phases = List<Phase> where not it.is_empty(), "must list at least one phase"

pub data Policy {
  name: Text,
  sum_insured_per_ha: Rate,
  season_cap_per_ha: Rate? = none,
  minimum_payout: PolicyAmount = 0,  // This is for a farm's whole season, whatever its area.
  dry_below_mm: Depth,               // A day with less rain than this is dry.
  max_daily_mm: Depth,               // A reading above this is a fault in the gauge.
  sowing: SowingRule,
  phases: Phases,  // Each starts on the day after the one before it ends.
}
  where 0 < dry_below_mm <= max_daily_mm, "must have dry_below_mm above 0 and at most max_daily_mm",
    ends_within_calendar(sowing, phases), "must end by the year 9999",
    sowing.is_reachable(max_daily_mm),
    "must have sowing rain_mm at most max_daily_mm times the smaller of within_days and the window's days",
    find_unreachable_downpour(phases, max_daily_mm) is none,
    "must have no from_mm above over_days times max_daily_mm"

Policy is Json

// Unknown fields are refused, since a misspelled cover would otherwise silently pay nothing.
pub fn parse_policy(text: Str) -> Policy {
  json.decode_strict<Policy>(text) catch e {
    fail if "{e}" == downpour_rule { with_downpour_path(e, text) } else { e }
  }
}

// Policy's message for a downpour that can't be reached, and the terms that it's about.
const downpour_rule = "must have no from_mm above over_days times max_daily_mm"
data DownpourTerms is Json { max_daily_mm: Depth, phases: Phases }

// That rule is on the whole Policy, and a `where`'s message can't name a phase, so this adds it.
fn with_downpour_path(take refusal: json.Error, text: Str) -> json.Error {
  terms = json.decode<DownpourTerms>(text)
  at = find_unreachable_downpour(terms.phases, terms.max_daily_mm) else panic("one broke the rule")
  json.Error { ..refusal, path: "phases[{at}].downpour" }.with_logged_path("phases[{at}].downpour")
}

fn find_unreachable_downpour(growth: [Phase], max_daily: Depth) -> Size? {
  growth.find_where(phase => phase.downpour is some(cover) and not cover.is_reachable(max_daily))
}

fn ends_within_calendar(rule: SowingRule, growth: [Phase]) -> Bool {
  rule.closes.plus_days(growth.sum(phase => Int(phase.days))) is not none
}

// The most that a season pays for each hectare.
pub fn Policy.limit_per_ha(self) -> Rate {
  min(@season_cap_per_ha else @sum_insured_per_ha, @sum_insured_per_ha)
}
