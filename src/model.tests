// Compares whole statements with a slow model. It uses the library's types but none of its
// functions, and counts in hundredths of a millimetre and in paise.
import time { Date }
import ./downpours { DownpourCover }
import ./dry_spells { DrySpellCover }
import ./events { Event, Pays }
import ./gauges { Day, Rain, Readings, Report }
import ./helpers { june }
import ./phases { Phase, PhaseStatement }
import ./policy { Policy }
import ./samples
import ./scales { Band, Step }
import ./season { settle }
import ./shortfall { Shortfall, ShortfallCover }
import ./sowing { Sowing, SowingRule }
import ./statements { Statement }
import ./units { Area, Hectares, Mm, Rupees }

fn model_day(terms: Policy, readings: Readings, date: Date) -> Day {
  report = readings.get(date) else return Day { date, rain: :missing }
  var rain = Rain.missing
  if report.backup is some(mm) and mm >= 0 and mm <= terms.max_daily_mm { rain = :backup(mm) }
  if report.main is some(mm) and mm >= 0 and mm <= terms.max_daily_mm { rain = :main(mm) }
  Day { date, rain }
}

fn later(date: Date, days: Int) -> Date { date.plus_days(days) else panic("tests stay near 2026") }

fn depth(day: Day) -> Int? {
  if day.rain is :main(mm) | :backup(mm) { mm.units } else { none }
}

fn total(days: [Day]) -> Int { days.filter_map(day => depth(day)).sum() }

fn rounded(numerator: Int, denominator: Int) -> Int {
  numerator / denominator + if 2 * (numerator % denominator) >= denominator { 1 } else { 0 }
}

fn price(scale: [Band], rain: Int) -> Rupees {
  var paise = 0
  for band in scale {
    if rain > 0 and rain >= band.from_mm.units {
      paise = band.pay.units + rounded(band.per_mm.units * (rain - band.from_mm.units), 100)
    }
  }

  Rupees.units(paise)
}

fn model_sowing(terms: Policy, readings: Readings) -> Sowing {
  rule = terms.sowing
  var seen = List<Day>(), backup = List<Date>(), missing = List<Date>()
  for date in rule.opens.through(rule.closes) {
    seen.push(model_day(terms, readings, date))
    if seen[seen.size - 1].rain is :backup(_) { backup.push(date) }
    missing = seen.filter(day => depth(day) is none).map(day => day.date)
    recent = seen.last_items(rule.within_days)
    if total(recent) >= rule.rain_mm.units {
      return Sowing { date, rain: copy recent, backup, missing }
    }
  }

  Sowing { date: rule.closes, rain: none, backup, missing }
}

fn model_shortfall(cover: ShortfallCover, days: [Day], dry_below: Mm) -> Shortfall {
  need = cover.need_mm.units
  credit = max((need + days.size - 1) / days.size, dry_below.units)
  counted = days.sum(day => depth(day) else credit)
  short = max(need - counted, 0)
  Shortfall {
    need_mm: cover.need_mm,
    measured_mm: Mm.units(total(days)),
    credited_mm: Mm.units(counted - total(days)),
    short_mm: Mm.units(short),
    due_per_ha: price(cover.scale, short),
  }
}

// Tries every stretch of days, and keeps those that are dry and can't be made longer.
fn model_dry_spells(cover: DrySpellCover, days: [Day], dry_below: Mm) -> List<Event> {
  dry = days.map(day => depth(day) is some(rain) and rain < dry_below.units)
  var spells = List<Event>()
  for start in 0..days.size {
    for end in start + 1..=days.size {
      if dry[start..end].has(false) or dry.get(start - 1) == true or dry.get(end) == true {
        continue
      }

      reached = cover.scale.filter(step => end - start >= step.from_days)
      due_per_ha = reached.map(step => step.pay).max() else 0
      if due_per_ha > 0 {
        spells.push(Event { offset: start, days: copy days[start..end], due_per_ha })
      }
    }
  }

  if cover.pays is :worst {
    spells.sort_by(spell => (-spell.days.size, spell.offset))
    spells.truncate(1)
  }

  spells
}

// Tries every way to choose bursts that share no day.
fn model_downpours(cover: DownpourCover, days: [Day]) -> List<Event> {
  var choices: List<List<Event>> = [[]]
  for offset in 0..=days.size - cover.over_days {
    own = days[offset..offset + cover.over_days]
    burst = Event { offset, days: copy own, due_per_ha: price(cover.scale, total(own)) }
    if burst.due_per_ha == 0 { continue }
    with_room = choices.filter(choice => match cover.pays {
      :each => choice.all(chosen => not chosen.days.any(day => own.has(day)))
      :worst => choice.is_empty()
    })

    choices += with_room.map(choice => choice + [burst])
  }

  choices.min_by(
    choice => (
      -paise(choice),
      -choice.sum(burst => total(burst.days)),
      choice.map(burst => burst.offset),
    )
  ) else []
}

fn paise(found: [Event]) -> Int { found.sum(event => event.due_per_ha.units) }

fn model_phase(phase: Phase, days: [Day], dry_below: Mm) -> PhaseStatement {
  short = phase.shortfall.map(cover => model_shortfall(cover, days, dry_below))
  spells = phase.dry_spell.map(cover => model_dry_spells(cover, days, dry_below)) else []
  bursts = phase.downpour.map(cover => model_downpours(cover, days)) else []
  due = (short?.due_per_ha.units else 0) + paise(spells) + paise(bursts)
  PhaseStatement {
    name: phase.name,
    days,
    shortfall: short,
    dry_spells: spells,
    downpours: bursts,
    due_per_ha: Rupees.units(due),
    paid_per_ha: Rupees.units(min(due, phase.cap_per_ha.units)),
  }
}

// The minimum, less whatever would take a farm past its sum insured or the season's cap.
fn model_minimum(terms: Policy, area: Area) -> Int {
  var least = terms.minimum_payout.units
  least = min(least, rounded(terms.sum_insured_per_ha.units * area.units, 10_000))
  if terms.season_cap_per_ha is some(cap) {
    least = min(least, rounded(cap.units * area.units, 10_000))
  }

  least
}

fn model_top_up(terms: Policy, area: Area, earned: Int) -> Int {
  if earned == 0 { 0 } else { max(model_minimum(terms, area) - earned, 0) }
}

fn model(terms: Policy, readings: Readings, area: Area) -> Statement {
  sown = model_sowing(terms, readings)
  var assessed = List<PhaseStatement>(), last = sown.date
  for phase in terms.phases {
    dates = later(last, 1).through(later(last, phase.days))
    days = dates.map(date => model_day(terms, readings, date))
    assessed.push(model_phase(phase, days, terms.dry_below_mm))
    last = later(last, phase.days)
  }

  due = assessed.sum(phase => phase.paid_per_ha.units)
  var paid = min(due, terms.sum_insured_per_ha.units)
  if terms.season_cap_per_ha is some(cap) { paid = min(paid, cap.units) }
  earned = rounded(paid * area.units, 10_000)
  top_up = model_top_up(terms, area, earned)
  Statement {
    policy: terms.name,
    area_ha: area,
    sum_insured: Rupees.units(rounded(terms.sum_insured_per_ha.units * area.units, 10_000)),
    sowing: sown,
    phases: assessed,
    due_per_ha: Rupees.units(due),
    paid_per_ha: Rupees.units(paid),
    farm_minimum: Rupees.units(model_minimum(terms, area)),
    top_up: Rupees.units(top_up),
    payout: Rupees.units(earned + top_up),
  }
}

// The phases follow the sowing date, so every day counts from the window's first to their last.
fn model_missing_days(terms: Policy, readings: Readings) -> Int {
  last = later(model_sowing(terms, readings).date, terms.phases.sum(phase => Int(phase.days)))
  terms.sowing.opens.through(last).count(date => depth(model_day(terms, readings, date)) is none)
}

fn model_assured(terms: Policy, readings: Readings, area: Area) -> Rupees {
  statement = model(terms, readings, area)
  for date in terms.sowing.opens.through(statement.sowing.date) {
    if depth(model_day(terms, readings, date)) is none { return 0 }
  }

  complete = statement.phases.filter(phase => phase.days.all(day => depth(day) is not none))
  var paid = min(complete.sum(phase => phase.paid_per_ha.units), terms.sum_insured_per_ha.units)
  if terms.season_cap_per_ha is some(cap) { paid = min(paid, cap.units) }
  earned = rounded(paid * area.units, 10_000)
  Rupees.units(earned + model_top_up(terms, area, earned))
}

// What the gauges report on a day, and the rain that should count. Dry is below 3 mm.
table Weather     | main: Int? | backup: Int? | counts: Int? {
  dry             | 0          | 90           | 0
  drizzle         | 2          | none         | 2
  dry_at_backup   | -999       | 0            | 0
  just_wet        | 3          | 0            | 3
  shower          | 17         | 17           | 17
  storm           | 60         | 0            | 60
  flood_at_backup | 501        | 130          | 130
  silent          | none       | none         | none
  faulty          | 999        | -1           | none
}

type Length = Int where 1 <= it <= 4
data PhaseTerms { over_days: Length, more_days: Length, need: u8, cap: u8, pays: Pays }
data Terms { window: Length, within: Length, phases: [PhaseTerms; 3], season_cap: u8, area: Length }

fn PhaseTerms.days(self) -> Int { @over_days + 2 * (@more_days - 1) }

fn Terms.policy(self) -> Policy {
  Policy {
    name: "Model",
    sum_insured_per_ha: 1500,
    season_cap_per_ha: Rupees(@season_cap) * 10,
    dry_below_mm: 3,
    max_daily_mm: 500,
    sowing: SowingRule { opens: june(1), closes: june(@window), rain_mm: 20, within_days: @within },
    phases: @phases.map(phase => Phase {
      name: "Phase",
      days: phase.days(),
      cap_per_ha: Rupees(phase.cap) * 10,
      shortfall: ShortfallCover {
        need_mm: Mm(phase.need),
        scale: [
          Band { from_mm: Mm(min(phase.need, 10)), per_mm: 2 },
          Band { from_mm: 100, pay: 400 },
        ].filter(band => band.from_mm <= Mm(phase.need)),
      },
      dry_spell: DrySpellCover {
        pays: phase.pays,
        scale: [
          Step { from_days: min(phase.days(), 2), pay: 100 },
          Step { from_days: 4, pay: 300 },
        ].filter(step => step.from_days <= phase.days()),
      },
      downpour: DownpourCover {
        over_days: phase.over_days,
        pays: phase.pays,
        scale: [Band { from_mm: 60, pay: 50, per_mm: 3 }, Band { from_mm: 150, pay: 500 }],
      },
    }),
  }
}

test "a season matches the model" (terms: Terms, weather: [Weather; 34]) {
  var readings = Readings()
  for at, day in weather {
    readings[june(at + 1)] = Report {
      main: day.main.map(mm => Mm(mm)),
      backup: day.backup.map(mm => Mm(mm)),
    }
  }

  for at, day in weather {
    expect depth(model_day(terms.policy(), readings, june(at + 1)))
      == day.counts.map(mm => 100 * mm)
  }

  area = Hectares(terms.area)
  expect settle(terms.policy(), readings, area) == model(terms.policy(), readings, area)
}

fn expect_match(sample: samples.Sample) {
  statement = settle(sample.terms, sample.readings, sample.area)
  expect statement == model(sample.terms, sample.readings, sample.area)

  gaps = model_missing_days(sample.terms, sample.readings)
  expect statement.missing_day_count() == gaps
  expect statement.is_provisional() == (gaps > 0)
  expect statement.assured() == model_assured(sample.terms, sample.readings, sample.area)
}

test "a season with any scales matches the model" (seed: u32) { expect_match(samples.draw(seed)) }

// The cases that a comparison is worth little without.
type Case =
  | no_sowing_rain
  | sowing_on_backup
  | no_sowing_rain_on_backup
  | sowing_after_gap
  | no_shortfall_cover
  | shortfall_with_credit
  | several_spells
  | several_downpours
  | phase_capped
  | season_capped
  | payout_rounded
  | provisional
  | final_on_backup
  | partly_assured
  | topped_up
  | top_up_at_sum_insured
  | topped_up_early
  | nothing_to_top_up

fn Case.is_in(self, statement: Statement) -> Bool {
  match self {
    :no_sowing_rain => statement.sowing.rain is none
    :sowing_on_backup =>
      statement.sowing.rain is some(days) and days.any(day => day.rain is :backup(_))
    :no_sowing_rain_on_backup => statement.sowing.rain is none and statement.sowing.backup != []
    :sowing_after_gap =>
      statement.sowing.rain is not none and not statement.sowing.missing.is_empty()
    :no_shortfall_cover => statement.phases.any(phase => phase.shortfall is none)
    :shortfall_with_credit => statement.phases.any(
      phase => phase.shortfall is some(short) and short.credited_mm > 0 and short.due_per_ha > 0
    )
    :several_spells => statement.phases.any(phase => phase.dry_spells.size > 1)
    :several_downpours =>
      statement.phases.any(phase => phase.downpours.count(burst => burst.days.size > 1) > 1)
    :phase_capped => statement.phases.any(phase => 0 < phase.paid_per_ha < phase.due_per_ha)
    :season_capped => 0 < statement.paid_per_ha < statement.due_per_ha
    :payout_rounded => statement.paid_per_ha.units * statement.area_ha.units % 10_000 != 0
    :provisional => statement.is_provisional()
    :final_on_backup => not statement.is_provisional()
      and statement.phases.any(phase => phase.days.any(day => day.rain is :backup(_)))
    :partly_assured => 0 < statement.assured() < statement.payout
    :topped_up => statement.top_up > 0 and statement.payout < statement.sum_insured
    :top_up_at_sum_insured => statement.top_up > 0 and statement.payout == statement.sum_insured
    :topped_up_early => statement.is_provisional()
      and statement.farm_minimum > 0
      and statement.assured() == statement.farm_minimum
    :nothing_to_top_up => statement.farm_minimum > 0 and statement.payout == 0
  }
}

test "a thousand fixed seasons match the model, and every case is among them" {
  set_time_limit(120s)
  var seen = Map<Case, Int>()
  for seed in 0..1000 {
    sample = samples.draw(u32(seed))
    expect_match(sample)

    statement = settle(sample.terms, sample.readings, sample.area)
    for case in Case.all {
      if case.is_in(statement) { seen.increment(case) }
    }
  }

  expect Case.all.filter(case => (seen.get(case) else 0) < 25) == []
}
