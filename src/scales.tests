const bands: List<Band> = [
  Band { from_mm: 10, per_mm: 50 },
  Band { from_mm: 40, pay: 1500, per_mm: 100 },
  Band { from_mm: 60, pay: 5000 },
]

test "a rain scale pays along each band, and jumps at the exit" {
  expect due_for_rain(bands, 9.99) == 0
  expect due_for_rain(bands, 10.01) == 0.5
  expect due_for_rain(bands, 40) == 1500
  expect due_for_rain(bands, 59.99) == 3499
  expect due_for_rain(bands, 60) == 5000
  expect due_for_rain(bands, 900) == 5000
}

test "half a paisa rounds up" {
  expect due_for_rain([Band { from_mm: 0, per_mm: 0.5 }], 0.01) == 0.01
  expect due_for_rain([Band { from_mm: 0, per_mm: 0.49 }], 0.01) == 0
}

test "nothing measured earns nothing" {
  expect due_for_rain([Band { from_mm: 0, pay: 100 }], 0) == 0
}

test "the largest rate and depth don't overflow" {
  largest = Band { from_mm: 0, pay: 100_000_000, per_mm: 100_000_000 }
  expect due_for_rain([largest], 100_000_000) == 10_000_000_100_000_000
}

test "a rain scale can't be out of order, repeat a row or dip" {
  expect bands_rise(bands)
  expect not bands_rise(bands.reversed())
  expect not bands_rise([bands[2], bands[2]])
  expect not bands_rise([bands[0], Band { from_mm: 40, per_mm: 100 }])
}

test "a rate that was rounded up may overshoot the next row, if no depth pays less for it" {
  rounded_up = Band { from_mm: 0, per_mm: 83.34 }  // This is Rs 5,000 over 60 mm.
  expect due_for_rain([rounded_up], 59.99) == 4999.57
  expect bands_rise([rounded_up, Band { from_mm: 60, pay: each(5000, 4999.57) }])
  expect not bands_rise([rounded_up, Band { from_mm: 60, pay: 4999.56 }])
}

test "worse weather never pays less" (rows: List<Band>, a: Depth, b: Depth) {
  scale = RainScale.of(rows.sorted_by(band => band.from_mm)) else return
  expect due_for_rain(scale, min(a, b)) <= due_for_rain(scale, max(a, b))
}

const steps: List<Step> = [Step { from_days: 7, pay: 1000 }, Step { from_days: 12, pay: 2500 }]

test "a day scale pays the highest step reached" {
  expect [6, 7, 11, 12, 90].map(days => due_for_days(steps, days)) == [0, 1000, 1000, 2500, 2500]
}

test "a day scale can't be out of order, repeat a row or dip" {
  expect steps_rise(steps)
  expect not steps_rise(steps.reversed())
  expect not steps_rise([steps[0], steps[0]])
  expect not steps_rise([steps[0], Step { from_days: 12, pay: 999 }])
}
