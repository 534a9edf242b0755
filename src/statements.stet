// A season's statement, and how much of its payout is already certain.
part saved_statement

import json { Json }
import ./farm_amounts { for_area, topped_up }
import ./phases { PhaseStatement }
import ./sowing { Sowing }
import ./units { Amount, Area, Rate }

pub data Statement {
  policy: Text,
  area_ha: Area,
  sum_insured: Amount,
  sowing: Sowing,
  phases: List<PhaseStatement>,
  due_per_ha: Amount,  // This is after the phases' caps, and before the season's.
  paid_per_ha: Rate,
  // It's kept even with no top-up, since the assured amount may need one.
  farm_minimum: Amount = 0,
  top_up: Amount = 0,
  payout: Amount,  // This includes the top-up.
}

// The days with no reading, in the sowing window up to the sowing date and in the phases.
pub fn Statement.missing_day_count(self) -> Int {
  @sowing.missing.size + @phases.sum(phase => phase.days.count(day => day.rain is :missing))
}

// Whether the payout may still go up or down, once the missing readings are supplied.
pub fn Statement.is_provisional(self) -> Bool {
  claim never panics
  claim result
    == (not @sowing.missing.is_empty() or any phase in @phases {
      any day in phase.days { day.rain is :missing }
    })

  @missing_day_count() > 0
}

// What the season pays for each hectare, whatever is supplied for its missing days. A gap before
// sowing could move every phase, so then nothing is certain.
pub fn Statement.assured_per_ha(self) -> Rate {
  claim never panics
  claim result.units
    == if @sowing.missing.is_empty() { min(paise_complete(@phases), @paid_per_ha.units) } else { 0 }

  if not @sowing.missing.is_empty() { return 0 }

  // These phases are a part of the season, so they reach its cap only if `paid_per_ha` has.
  var assured: Rate = 0
  for phase in @phases {
    assured = min(assured + phase.assured_per_ha(), @paid_per_ha)
  }

  assured
}

// What the phases with no missing day pay.
pub spec fn paise_complete(assessed: [PhaseStatement]) -> Int {
  assessed.sum(phase => paise_if_complete(phase))
}

pub spec fn paise_if_complete(phase: PhaseStatement) -> Int {
  if every day in phase.days { day.rain is not :missing } { phase.paid_per_ha.units } else { 0 }
}

// The part of the payout that is already certain. On a final statement, that's all of it.
pub fn Statement.assured(self) -> Amount {
  claim never panics

  topped_up(for_area(@assured_per_ha(), @area_ha), @farm_minimum)
}
