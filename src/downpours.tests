import ./helpers { days_of, gap, outline }
import ./scales { Band }

const scale: List<Band> = [
  Band { from_mm: 100, pay: 500, per_mm: 10 },
  Band { from_mm: 200, pay: 1500 },
]

fn bursts(pays: Pays, depths: [Mm]) -> List<(Int, Int, Rupees)> {
  outline(DownpourCover { over_days: 2, pays, scale }.assess(days_of(depths)))
}

test "one wet day isn't paid again in each window that holds it" {
  expect bursts(each(Pays.all), [0, 5, 120, 10, 0]) == [(3, 4, 800)]
}

test "separate storms are each paid, or only the worst" {
  expect bursts(:each, [60, 40, 0, 0, 70, 80]) == [(1, 2, 500), (5, 6, 1000)]
  expect bursts(:worst, [60, 40, 0, 0, 70, 80]) == [(5, 6, 1000)]
}

test "rain below the scale pays nothing" { expect bursts(each(Pays.all), [50, 49.99, 50]) == [] }

test "the heaviest window doesn't block two that pay more together" {
  expect bursts(:each, [50, 51, 51, 50]) == [(1, 2, 510), (3, 4, 510)]
}

test "of windows that pay the same, the heaviest is cited, and then the earliest" {
  expect bursts(each(Pays.all), [0, 250, 30]) == [(2, 3, 1500)]
  expect bursts(each(Pays.all), [0, 250, 0]) == [(1, 2, 1500)]
}

test "a missing day adds no rain, and doesn't cancel rain that was measured" {
  expect bursts(:each, [gap, 99, gap, 110, gap]) == [(3, 4, 600)]
}

test "more rain never pays less" (pays: Pays, depths: [u8; 8], day: u8, extra: u8) {
  var wetter = depths.map(depth => Mm(depth))
  before = bursts(pays, wetter).sum(burst => burst.2)
  wetter[day % 8] += Mm(extra)
  expect bursts(pays, wetter).sum(burst => burst.2) >= before
}
