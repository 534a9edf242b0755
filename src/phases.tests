import ./helpers { days_of }
import ./scales { Band, Step }

const flowering = Phase {
  name: "Flowering",
  days: 4,
  cap_per_ha: 1000,
  shortfall: ShortfallCover { need_mm: 100, scale: [Band { from_mm: 0, per_mm: 1 }] },
  dry_spell: DrySpellCover { pays: :each, scale: [Step { from_days: 3, pay: 200 }] },
  downpour: DownpourCover { over_days: 1, pays: :each, scale: [Band { from_mm: 70, pay: 500 }] },
}

test "the three covers add up, as far as the phase's cap" {
  (cap_per_ha, paid): (Rate, Rate) = each((1000, 730), (730, 730), (729.99, 729.99), (0, 0))
  statement = Phase { ..flowering, cap_per_ha }.assess(days_of([0, 0, 0, 70]), 2.5)
  expect statement.due_per_ha == 730
  expect statement.paid_per_ha == paid
}

test "a phase with no covers pays nothing" {
  statement = Phase { name: "Fallow", days: 2, cap_per_ha: 1000 }.assess(days_of([0, 400]), 2.5)
  expect statement.due_per_ha == 0 and statement.shortfall is none
}
