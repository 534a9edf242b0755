// Makes up whole seasons: a policy with its own scales, the readings and an area.
//
// The rain is drawn after the policy, so that it often lands on a threshold or 0.01 mm beside it.
import random { Rng }
import ./downpours { DownpourCover }
import ./dry_spells { DrySpellCover }
import ./events { Pays }
import ./gauges { Readings, Report, rain_on }
import ./helpers { june }
import ./phases { Phase }
import ./policy { Policy }
import ./scales { Band, Step }
import ./shortfall { ShortfallCover }
import ./sowing { SowingRule }
import ./units { Area, Hectares, Mm, Rupees }

pub data Sample { terms: Policy, readings: Readings, area: Area }

pub fn draw(seed: u32) -> Sample {
  var rng = random.new(seed)
  terms = draw_policy(edit rng)
  readings = draw_readings(edit rng, terms)
  area = Hectares.units(1 + up_to(edit rng, 500_000))
  minimum_payout = Rupees.units(if rng.chance(0.5) { 0 } else { up_to(edit rng, 1_000_000) })
  Sample { terms: Policy { ..terms, minimum_payout }, readings, area }
}

// Gives each day that has no valid reading the next depth, in the season and well beyond it.
pub fn Sample.with_gaps_filled(self, next_depth: fn() -> Mm) -> Readings {
  var filled = copy @readings
  for offset in -10..100 {
    date = @terms.sowing.opens.plus_days(offset) else panic("tests stay near 2026")
    if rain_on(filled, date, @terms.max_daily_mm) is :missing {
      filled[date] = Report { main: next_depth(), backup: none }
    }
  }

  filled
}

// Small and round numbers are common, since they make ties.
fn up_to(edit rng: Rng, most: Int) -> Int {
  match rng.below(8) {
    0 => min(rng.below(3), most)
    1..=3 => most * rng.below(5) / 4
    else => rng.between(0, most)
  }
}

pub fn one_of<T: Copy>(edit rng: Rng, items: [T]) -> T {
  rng.choice(items) else panic("there is something to choose from")
}

fn draw_policy(edit rng: Rng) -> Policy {
  // The seasons run across the ends of months and years, and through 29 February 2028.
  opens = june(rng.between(1, 700))
  dry_below_mm = Mm.units(1 + up_to(edit rng, 500))
  max_daily_mm = dry_below_mm + Mm.units(up_to(edit rng, 20_000))
  var phases = List<Phase>()
  for number in 1..=rng.between(1, 4) {
    phases.push(draw_phase(edit rng, "Phase {number}", max_daily_mm))
  }

  window_days = rng.between(1, 8)
  within_days = rng.between(1, 5)
  most_sowing_rain = max_daily_mm * min(within_days, window_days)

  Policy {
    name: "Sample",
    sum_insured_per_ha: Rupees.units(up_to(edit rng, 2_000_000)),
    season_cap_per_ha: if rng.chance(0.5) {
      Rupees.units(up_to(edit rng, 2_000_000))
    } else {
      none
    },
    dry_below_mm,
    max_daily_mm,
    sowing: SowingRule {
      opens,
      closes: opens.plus_days(window_days - 1) else panic("tests stay near 2026"),
      rain_mm: min(Mm.units(1 + up_to(edit rng, 8000)), most_sowing_rain),
      within_days,
    },
    phases,
  }
}

// The model tries every choice of downpours, so a phase is kept short.
fn draw_phase(edit rng: Rng, name: Str, max_daily: Mm) -> Phase {
  days = rng.between(1, 10)
  var phase = Phase { name, days, cap_per_ha: Rupees.units(up_to(edit rng, 1_000_000)) }
  need_mm = Mm.units(up_to(edit rng, 20_000))
  over_days = rng.between(1, min(days, 4))
  shortfall = ShortfallCover { need_mm, scale: bands(edit rng, need_mm) }
  dry_spell = DrySpellCover { pays: one_of(edit rng, Pays.all), scale: steps(edit rng, days) }
  downpour = DownpourCover {
    over_days,
    pays: one_of(edit rng, Pays.all),
    scale: bands(edit rng, max_daily * over_days),
  }

  if rng.chance(0.75) { phase = Phase { ..phase, shortfall } }
  if rng.chance(0.75) { phase = Phase { ..phase, dry_spell } }
  if rng.chance(0.75) { phase = Phase { ..phase, downpour } }
  phase
}

// A row that would start beyond `most` starts just there, and is the last.
fn bands(edit rng: Rng, most: Mm) -> List<Band> {
  var rows = List<Band>(), from = min(up_to(edit rng, 4000), most.units), pay = 0
  for _ in 0..rng.between(1, 4) {
    pay += up_to(edit rng, 40_000)
    per_mm = if rng.chance(0.4) { 0 } else { up_to(edit rng, 2000) }
    rows.push(Band {
      from_mm: Mm.units(from),
      pay: Rupees.units(pay),
      per_mm: Rupees.units(per_mm),
    })

    if from == most.units { break }
    width = min(1 + up_to(edit rng, 4000), most.units - from)
    from += width
    pay += (per_mm * width).ceil_div(100)
  }

  rows
}

fn steps(edit rng: Rng, most: Int) -> List<Step> {
  var rows = List<Step>(), from_days = 0, pay = 0
  for _ in 0..rng.between(1, 4) {
    if from_days == most { break }
    from_days = min(from_days + rng.between(1, 2), most)
    pay += up_to(edit rng, 100_000)
    rows.push(Step { from_days, pay: Rupees.units(pay) })
  }

  rows
}

fn thresholds(terms: Policy) -> List<Mm> {
  var found: List<Mm> = [0, terms.dry_below_mm, terms.max_daily_mm, terms.sowing.rain_mm]
  for phase in terms.phases {
    if phase.downpour is some(cover) {
      for band in cover.scale { found.push(band.from_mm) }
    }

    if phase.shortfall is some(cover) {
      for band in cover.scale { found.push(cover.need_mm - band.from_mm) }
    }
  }

  found
}

// The rows start before the sowing window, and may stop before the season does.
fn draw_readings(edit rng: Rng, terms: Policy) -> Readings {
  edges = thresholds(terms)
  dryness = one_of(edit rng, [0.1, 0.5, 0.8])
  outages = one_of(edit rng, [0.0, 0.15, 0.5])
  var readings = Readings()
  for offset in -3..rng.between(10, 80) {
    date = terms.sowing.opens.plus_days(offset) else panic("tests stay near 2026")
    var gauges = List<Mm?>()
    for _ in 0..2 {
      gauges.push(
        if rng.chance(outages) {
          none
        } else if rng.chance(dryness) {
          Mm.units(up_to(edit rng, terms.dry_below_mm.units - 1))
        } else if rng.chance(0.5) {
          one_of(edit rng, edges) + Mm.units(rng.between(-1, 1))
        } else {
          Mm.units(up_to(edit rng, 8000))
        }
      )
    }

    if not rng.chance(outages / 4) {
      readings[date] = Report { main: gauges[0], backup: gauges[1] }
    }
  }

  readings
}
