// One growth phase: its three covers, and its cap.
import json { Json }
import ./downpours { DownpourCover }
import ./dry_spells { DrySpellCover }
import ./events { Event, are_apart }
import ./gauges { Day, Period, hundredths_measured }
import ./shortfall { Shortfall, ShortfallCover }
import ./units { Amount, DayCount, Depth, Rate, Rupees, most_days, most_paise_a_day }

pub data Phase {
  name: Text,
  days: DayCount,
  cap_per_ha: Rate,
  shortfall: ShortfallCover? = none,
  dry_spell: DrySpellCover? = none,
  downpour: DownpourCover? = none,
}
  where (downpour?.over_days else 1) <= days, "must last at least its downpour's over_days",
    dry_spell?.fits_in(days) else true, "must have no dry_spell from_days above its days"

Phase is Json

pub data PhaseStatement {
  name: Text,
  days: Period,
  shortfall: Shortfall?,  // It's none if the phase has no such cover.
  dry_spells: List<Event>,
  downpours: List<Event>,
  due_per_ha: Amount,  // This is before the cap.
  paid_per_ha: Rate,
}

// A missing day's reading could change any of a phase's payments, so none of them is certain yet.
pub fn PhaseStatement.assured_per_ha(self) -> Rate {
  if @days.any(day => day.rain is :missing) { 0 } else { @paid_per_ha }
}

pub spec fn PhaseStatement.paise_cited(self) -> Int {
  (if @shortfall is some(found) { found.due_per_ha.units } else { 0 })
    + @dry_spells.sum(spell => spell.due_per_ha.units)
    + @downpours.sum(burst => burst.due_per_ha.units)
}

// Each event is made of this phase's days, and no day is paid twice on one scale.
pub spec fn PhaseStatement.cites_own_days(self) -> Bool {
  (every spell in @dry_spells { spell.cites(@days) })
    and (every burst in @downpours { burst.cites(@days) })
    and are_apart(@dry_spells)
    and are_apart(@downpours)
}

pub spec fn PhaseStatement.counts_no_gap_as_dry(self, dry_below: Depth) -> Bool {
  gaps = @days.count(day => day.rain is :missing)
  (every spell in @dry_spells {
    every day in spell.days { day.rain is not :missing }
  })
    and (if @shortfall is some(found) {
      found.credited_mm.units >= gaps * dry_below.units
        and found.short_mm.units
          <= max(found.need_mm.units - hundredths_measured(@days) - gaps * dry_below.units, 0)
        and (gaps < @days.size or found.due_per_ha == 0)
    } else {
      true
    })
}

// Each of the phase's covers pays just what its table gives, and a cover that it lacks pays
// nothing.
pub spec fn Phase.gives(self, found: PhaseStatement, dry_below: Depth) -> Bool {
  @gives_shortfall(found, dry_below)
    and @gives_dry_spells(found, dry_below)
    and @gives_downpours(found)
}

spec fn Phase.gives_shortfall(self, found: PhaseStatement, dry_below: Depth) -> Bool {
  cover = @shortfall else return found.shortfall is none
  found.shortfall is some(short) and cover.gives(short, found.days, dry_below)
}

spec fn Phase.gives_dry_spells(self, found: PhaseStatement, dry_below: Depth) -> Bool {
  cover = @dry_spell else return found.dry_spells.is_empty()
  cover.gives(found.dry_spells, found.days, dry_below)
}

spec fn Phase.gives_downpours(self, found: PhaseStatement) -> Bool {
  cover = @downpour else return found.downpours.is_empty()
  cover.gives(found.downpours, found.days)
}

pub fn Phase.assess(self, days: [Day], dry_below: Depth) -> PhaseStatement {
  require days.size == @days
  claim never panics
  claim result.name == @name, result.days == days
  claim result.paid_per_ha.units == min(result.paise_cited(), @cap_per_ha.units)
  claim result.due_per_ha.units == result.paise_cited()
  claim @gives(result, dry_below)
  claim result.cites_own_days()
  claim result.counts_no_gap_as_dry(dry_below)

  short = @shortfall.map(cover => cover.assess(days, dry_below))
  spells = @dry_spell.map(cover => cover.assess(days, dry_below)) else []
  bursts = @downpour.map(cover => cover.assess(days)) else []
  proof events.total_is_bounded(spells, days.size)
  proof events.total_is_bounded(bursts, days.size)
  due_per_ha = (short?.due_per_ha else 0) + total_due(spells) + total_due(bursts)
  PhaseStatement {
    name: @name,
    days,
    shortfall: short,
    dry_spells: spells,
    downpours: bursts,
    due_per_ha,
    paid_per_ha: min(due_per_ha, @cap_per_ha),
  }
}

fn total_due(found: [Event]) -> Rupees {
  proved require found.sum(event => event.due_per_ha.units) <= most_paise_a_day * most_days
  claim never panics
  claim result.units == found.sum(event => event.due_per_ha.units)

  found.sum(event => Rupees(event.due_per_ha))
}
