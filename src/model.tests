// Compares whole seasons with a slow model, which calls none of the library.
import ./downpours { DownpourCover }
import ./dry_spells { DrySpellCover }
import ./events { Pays }
import ./gauges { Readings, Report }
import ./helpers { june }
import ./phases { Phase }
import ./policy { Policy }
import ./scales { Band, Step }
import ./season { settle }
import ./shortfall { ShortfallCover }
import ./sowing { SowingRule }
import ./units { Hectares, Mm, Rupees }

// What the gauges report on a day, and the rain that should count. Dry is below 3 mm.
table Weather     | main: Int? | backup: Int? | counts: Int? {
  dry             | 0          | 90           | 0
  drizzle         | 2          | none         | 2
  dry_at_backup   | -999       | 0            | 0
  just_wet        | 3          | 0            | 3
  shower          | 17         | 17           | 17
  storm           | 60         | 0            | 60
  flood_at_backup | 501        | 130          | 130
  silent          | none       | none         | none
  faulty          | 999        | -1           | none
}

type Length = Int where 1 <= it <= 4
data PhaseTerms { over_days: Length, more_days: Length, need: u8, cap: u8, pays: Pays }
data Terms { window: Length, within: Length, phases: [PhaseTerms; 3], season_cap: u8, area: Length }

fn PhaseTerms.days(self) -> Int { @over_days + 2 * (@more_days - 1) }

fn total(rain: [Int?]) -> Int { rain.filter_map(mm => mm).sum() }

// A missing day's share of the need is in hundredths of a millimetre, so this one counts paise.
fn shortfall_paise(rain: [Int?], need: Int) -> Int {
  credit = max((100 * need + rain.size - 1) / rain.size, 300)
  short = 100 * need - rain.sum(day => if day is some(mm) { 100 * mm } else { credit })
  if short >= 10_000 { 40_000 } else if short >= 1000 { 2 * (short - 1000) } else { 0 }
}

fn dry_spells_due(rain: [Int?], pays: Pays) -> Int {
  runs = rain.split_where(day => not (day is some(mm) and mm < 3))
  dues = runs.map(run => if run.size >= 4 { 300 } else if run.size >= 2 { 100 } else { 0 })
  if pays is :each { dues.sum() } else { dues.max() else 0 }
}

// Tries every way to choose the bursts.
fn downpours_due(rain: [Int?], terms: PhaseTerms) -> Int {
  if rain.size < terms.over_days { return 0 }
  mm = total(rain[..terms.over_days])
  first = if mm >= 150 { 500 } else if mm >= 60 { 50 + 3 * (mm - 60) } else { 0 }
  rest = if terms.pays is :each { downpours_due(rain[terms.over_days..], terms) } else { 0 }
  max(first + rest, downpours_due(rain[1..], terms))
}

fn Terms.policy(self) -> Policy {
  Policy {
    name: "Model",
    sum_insured_per_ha: 1500,
    season_cap_per_ha: Rupees(@season_cap) * 10,
    dry_below_mm: 3,
    max_daily_mm: 500,
    sowing: SowingRule { opens: june(1), closes: june(@window), rain_mm: 20, within_days: @within },
    phases: @phases.map(phase => Phase {
      name: "Phase",
      days: phase.days(),
      cap_per_ha: Rupees(phase.cap) * 10,
      shortfall: ShortfallCover {
        need_mm: Mm(phase.need),
        scale: [Band { from_mm: 10, per_mm: 2 }, Band { from_mm: 100, pay: 400 }],
      },
      dry_spell: DrySpellCover {
        pays: phase.pays,
        scale: [Step { from_days: 2, pay: 100 }, Step { from_days: 4, pay: 300 }],
      },
      downpour: DownpourCover {
        over_days: phase.over_days,
        pays: phase.pays,
        scale: [Band { from_mm: 60, pay: 50, per_mm: 3 }, Band { from_mm: 150, pay: 500 }],
      },
    }),
  }
}

test "a season matches the model" (terms: Terms, weather: [Weather; 34]) {
  var readings = Readings()
  for at, day in weather {
    readings[june(at + 1)] = Report {
      main: day.main.map(mm => Mm(mm)),
      backup: day.backup.map(mm => Mm(mm)),
    }
  }

  statement = settle(terms.policy(), readings, Hectares(terms.area))

  rain = weather.map(day => day.counts)
  var past = 1, season_due: Rupees = 0
  while past < terms.window and total(rain[..past].last_items(terms.within)) < 20 { past += 1 }
  expect statement.sowing.date == june(past)

  for at, phase in terms.phases {
    found = statement.phases[at]
    own = rain[past..past + phase.days()]
    expect found.days.map(day => day.date) == june(past + 1).through(june(past + own.size))

    short = Rupees.units(shortfall_paise(own, phase.need))
    dry = Rupees(dry_spells_due(own, phase.pays))
    heavy = Rupees(downpours_due(own, phase))
    expect found.shortfall?.due_per_ha == short
    expect found.dry_spells.sum(spell => spell.due_per_ha) == dry
    expect found.downpours.sum(burst => burst.due_per_ha) == heavy

    season_due += min(short + dry + heavy, Rupees(phase.cap) * 10)
    past += own.size
  }

  expect statement.payout == min(season_due, min(Rupees(terms.season_cap) * 10, 1500)) * terms.area
}
