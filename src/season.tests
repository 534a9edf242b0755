import json
import time { Date }
import ./downpours { DownpourCover }
import ./dry_spells { DrySpellCover }
import ./gauges { Report }
import ./helpers { june, outline }
import ./phases { Phase }
import ./scales { Band, Step }
import ./shortfall { ShortfallCover }
import ./units { Mm, PolicyAmount, Rate }

const short_phase = Phase {
  name: "Growth",
  days: 3,
  cap_per_ha: 700,
  shortfall: ShortfallCover { need_mm: 30, scale: [Band { from_mm: 0, per_mm: 10 }] },
  dry_spell: DrySpellCover { pays: :each, scale: [Step { from_days: 2, pay: 500 }] },
  downpour: DownpourCover { over_days: 2, pays: :each, scale: [Band { from_mm: 100, pay: 300 }] },
}

const sample = Policy {
  name: "Sample",
  sum_insured_per_ha: 1000,
  dry_below_mm: 2.5,
  max_daily_mm: 500,
  sowing: sowing.SowingRule { opens: june(1), closes: june(2), rain_mm: 20, within_days: 2 },
  phases: [short_phase, short_phase],
}

fn main_gauge(depths: [Mm]) -> Readings {
  var readings = Readings()
  for at, depth in depths {
    readings[june(at + 1)] = Report { main: depth, backup: none }
  }

  readings
}

fn dates(statement: Statement) -> List<List<Date>> {
  statement.phases.map(phase => phase.days.map(day => day.date))
}

// Sowing and phases.

test "phases follow one another from the day after sowing rain" {
  expect dates(settle(sample, main_gauge([20]), 1))
    == [june(2).through(june(4)), june(5).through(june(7))]
}

test "rain before the window doesn't count, and phases then start after it closes" {
  var readings = main_gauge([1, 1])
  readings[june(0)] = Report { main: 90, backup: none }
  expect dates(settle(sample, readings, 1)) == [june(3).through(june(5)), june(6).through(june(8))]
}

test "in the sowing window too, the backup gauge counts only when the main one can't" {
  (main, sown): (Mm?, Int) = each((0, 2), (500, 1), (500.01, 1), (-999, 1), (none, 1))
  var readings = main_gauge([0, 0])
  readings[june(1)] = Report { main, backup: 20 }
  expect settle(sample, readings, 1).sowing.date == june(sown)
}

test "no spell or burst reaches across two phases" {
  edge: Mm = each(0, 60)
  expect settle(sample, main_gauge([20, 30, 9, edge, edge, 9, 30]), 1).payout == 0
}

test "the backup gauge can complete a dry spell, but not break one" {
  var readings = main_gauge([20, 30, 0, 0, 30, 9, 9])
  readings[june(3)] = Report { main: 0, backup: 50 }
  readings[june(4)] = Report { main: -999, backup: 0 }
  expect outline(settle(sample, readings, 1).phases[0].dry_spells) == [(3, 4, 500)]
}

// The payout.

test "a drought pays as far as the season's cap or the sum insured, whichever is less" {
  (season_cap_per_ha, payout): (Rate?, Rupees) = each((none, 2500), (800, 2000), (9000, 2500))
  statement = settle(Policy { ..sample, season_cap_per_ha }, main_gauge([0; 8]), 2.5)
  expect statement.due_per_ha == 1400
  expect statement.sum_insured == 2500
  expect statement.payout == payout
}

test "a season with no readings pays nothing" { expect settle(sample, Readings(), 2.5).payout == 0 }

// A minimum payout.

test "a payout under the minimum is topped up to it, and no other is" {
  (minimum_payout, top_up): (PolicyAmount, Rupees) =
    each((0, 0), (59.99, 0), (60, 0), (60.01, 0.01), (500, 440))
  statement = settle(Policy { ..sample, minimum_payout }, main_gauge([20, 9, 9, 9, 9, 9, 9]), 1)
  expect statement.paid_per_ha == 60
  expect statement.top_up == top_up and statement.payout == 60 + top_up
}

test "a payout that rounds to 0.00 isn't topped up" {
  (area, payout): (Area, Rupees) = each((0.0001, 0), (0.0002, 0.05))
  terms = Policy { ..sample, minimum_payout: 0.05 }
  statement = settle(terms, main_gauge([20, 9, 9, 9, 10, 10, 10]), area)
  expect statement.paid_per_ha == 30
  expect statement.payout == payout and statement.assured() == payout
}

test "a top-up stops at the season's cap or the sum insured, whichever is less" {
  (season_cap_per_ha, payout): (Rate?, Rupees) = each((none, 500), (800, 400), (9000, 500), (0, 0))
  terms = Policy { ..sample, season_cap_per_ha, minimum_payout: 600 }
  statement = settle(terms, main_gauge([20, 9, 9, 9]), 0.5)
  expect statement.sum_insured == 500
  expect statement.payout == payout and statement.assured() == payout
  expect json.decode_strict<Statement>(json.encode(statement)).assured() == payout
}

// Missing days and the assured amount.

test "a missing day in the sowing window counts only up to the sowing date" {
  terms = Policy { ..sample, sowing: sowing.SowingRule { ..sample.sowing, closes: june(9) } }
  expect not settle(terms, main_gauge([20, 9, 9, 9, 9, 9, 9]), 1).is_provisional()

  var readings = main_gauge([0; 15])
  readings[june(9)] = Report { main: none, backup: none }
  expect settle(terms, readings, 1).missing_day_count() == 1
}

test "a missing day in both the sowing window and a phase is counted once" {
  expect settle(sample, main_gauge([20, -999, 9, 9, 9, 9, 9]), 1).missing_day_count() == 1
}

test "only the phases with no missing day are assured, up to the season's cap" {
  (season_cap_per_ha, assured): (Rate?, Rupees) = each((none, 1750), (800, 1750), (600, 1500))
  statement = settle(Policy { ..sample, season_cap_per_ha }, main_gauge([0; 7]), 2.5)
  expect statement.phases[1].paid_per_ha == 700
  expect statement.assured() == assured
}

test "nothing is assured if a day is missing up to and including the sowing date" {
  var readings = main_gauge([0; 8])
  expect settle(sample, readings, 1).assured() == 1000

  readings[june(each(1, 2))] = Report { main: none, backup: none }
  expect settle(sample, readings, 1).payout == 1000
  expect settle(sample, readings, 1).assured() == 0
}
