// A policy's terms. Its money, apart from the minimum, is for each hectare, so one policy serves
// all the farms near a gauge.
import json { Json }
import ./phases { Phase }
import ./sowing { SowingRule }
import ./units { Depth, PolicyAmount, Rate }

pub type Phases = List<Phase> where not it.is_empty(), "must list at least one phase"

pub data Policy {
  name: Text,
  sum_insured_per_ha: Rate,
  season_cap_per_ha: Rate? = none,
  minimum_payout: PolicyAmount = 0,  // This is for a farm's whole season, whatever its area.
  dry_below_mm: Depth,               // A day with less rain than this is dry.
  max_daily_mm: Depth,               // A reading above this is a fault in the gauge.
  sowing: SowingRule,
  phases: Phases,  // Each starts on the day after the one before it ends.
}
  where first_clash(dry_below_mm, max_daily_mm, sowing, phases) is not :dry_threshold,
    "must have dry_below_mm above 0 and at most max_daily_mm",
    first_clash(dry_below_mm, max_daily_mm, sowing, phases) is not :past_calendar,
    "must end by the year 9999",
    first_clash(dry_below_mm, max_daily_mm, sowing, phases) is not :unreachable_sowing,
    "must have sowing rain_mm at most max_daily_mm times the smaller of within_days and the window's days",
    first_clash(dry_below_mm, max_daily_mm, sowing, phases) is not :unreachable_downpour(_),
    "must have no from_mm above over_days times max_daily_mm"

Policy is Json

// The most that a season pays for each hectare.
pub fn Policy.limit_per_ha(self) -> Rate {
  min(@season_cap_per_ha else @sum_insured_per_ha, @sum_insured_per_ha)
}

// How a policy's terms, though each is valid alone, may not fit together.
type Clash = dry_threshold | past_calendar | unreachable_sowing | unreachable_downpour(phase: Size)

fn first_clash(dry_below: Depth, max_daily: Depth, rule: SowingRule, growth: [Phase]) -> Clash? {
  if dry_below == 0 or dry_below > max_daily { return :dry_threshold }
  if not ends_within_calendar(rule, growth) { return :past_calendar }
  if not rule.is_reachable(max_daily) { return :unreachable_sowing }
  :unreachable_downpour(try find_unreachable_downpour(growth, max_daily))
}

fn ends_within_calendar(rule: SowingRule, growth: [Phase]) -> Bool {
  rule.closes.plus_days(growth.sum(phase => Int(phase.days))) is not none
}

fn find_unreachable_downpour(growth: [Phase], max_daily: Depth) -> Size? {
  growth.find_where(phase => phase.downpour is some(cover) and not cover.is_reachable(max_daily))
}

// Unknown fields are refused, since a misspelled cover would otherwise silently pay nothing.
pub fn parse_policy(text: Str) -> Policy {
  json.decode_strict<Policy>(text) catch e {
    // A `where`'s message can't name a phase, so a downpour's is added here.
    some(:unreachable_downpour(at)) = clash_behind(e, text) else fail e
    fail json.Error { ..e, path: "phases[{at}].downpour" }.with_logged_path("phases[{at}].downpour")
  }
}

// The clash that a policy was refused for, or none if it was refused for something else.
fn clash_behind(refusal: json.Error, text: Str) -> Clash? {
  broke_policy_rule = refusal.path.is_empty() and refusal.has_own_message()
  if not broke_policy_rule { return none }

  // There's no Policy to take the terms from, but each of them has been found valid.
  file = json.parse(text)
  first_clash(
    file.at("dry_below_mm").decode<Depth>(),
    file.at("max_daily_mm").decode<Depth>(),
    file.at("sowing").decode<SowingRule>(),
    file.at("phases").decode<Phases>(),
  )
}
